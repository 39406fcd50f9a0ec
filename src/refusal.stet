// Why a request is refused. Its name is the reason that the client is sent after `error`.

// A connection that's refused as `replaced` is sent `bye replaced`, and no error.
pub type Refusal =
  | no_patch
  | unknown_pack
  | unknown_channel
  | not_member
  | not_patched
  | bad_limit
  | too_many_talkers
  | too_fast
  | replaced
