# Notes

## Open questions
**Should rule 18 hold without a patch, for a client that signs in and is then dropped?** Such a connection has some seconds to read the rest, and keeps its slot meanwhile. With a patch, that's one slot for each pack at most. Without one, a client that keeps taking new names and sending bad lines can use them all, and keep a console out. For now it's left so, as one more thing that such a client can do.

## What must always hold
1. No channel ever has more talkers than its limit.
2. Waiting talkers get the floor in the order they pressed talk, and each is told its true place.
3. A pack that releases talk or disconnects leaves every queue at once, and frees every floor it held.
4. Every member of a channel sees its call lights in the order they arrived, with none missing.
5. A pack that isn't a member of a channel never talks on it or sees its lights.
6. Only the director's console can list the channels or the packs, or cut a channel.
7. A pack that's dead, slow or misbehaving doesn't hold up the others. The exception is a client that keeps taking new names when there's no patch, as README.md says.
8. Nobody is forced off a channel unless a console asked to cut that channel or to unpatch that pack from it, or a newer connection gave that pack's key. A pack that's dropped, as `silent` or `too_slow`, comes under rule 3.
9. Every token that the station starts with can sign in, and none is under 16 bytes.
10. With a patch, a pack never talks, waits or flashes on a channel, or is given a new light from it, unless it's patched to it at that moment.
11. Only the latest connection to give a pack's key acts in that pack's name.
12. Only a console changes the patch.
13. No key is ever printed, and a bad key disturbs nobody and locks nobody out.
14. Only a console changes a limit, and only that of the channel that it named.
15. Once the console has its `ok` for `limit CHANNEL N`, that channel's limit is N.
16. Nobody waits while a floor is free.
17. No key that the station starts with is a channel's name.
18. A connection that has been replaced or turned away never keeps out a right key or a right token.
19. However many packs go at once, those that stay keep their order, and each ends up told its true place.

## Other rules
- A pack may talk on several channels, and one release ends them all.
- A cut leaves the queue, which moves up.
- Without a patch, a pack that reconnects gets `name_taken` until its old connection has closed or timed out, and then starts with no channels.
- Names are case-sensitive.
- Joining twice, or leaving or releasing with nothing to give up, is `ok`. Pressing talk again keeps the pack's place, and tells it again.
- A pack that's cut stays a member, and goes to the back if it presses again. Each cut is logged with the console's name.
- A pack that joins isn't sent earlier lights.
- A pack that moves up several places before it can be told is sent only the latest.
- The console sees the latest light of each of the last 100 packs to flash on a channel, even those that have gone.
- A pack may flash 20 times a second, in bursts of up to 100, on all its channels together. Neither reconnecting nor a takeover starts that again. More get `too_fast`, and nobody sees them. A flash that's refused for another reason counts too.
- Flashes are limited by name, and not by address, since packs behind one gateway mustn't use up each other's.
- A pack is dropped as `too_slow` once 256 KB of notices are waiting behind those that are being sent, or if it sends a command while 256 KB are still being sent. So it never sees a gap in the lights.
- A pack or a console is dropped, with no `bye`, if its socket is full and takes nothing for 5 seconds. Until then, a pack's commands are still carried out at once.
- When a pack's connection ends, it leaves its channels first, and then has 5 seconds to read what was being sent.
- A connection that's replaced doesn't get those 5 seconds, since the next newcomer may need its room. If its socket is full, it's dropped with no `bye`. The notices that were waiting for it go to nobody. One that had already ended loses what's left of that time when its pack's key is given again.
- A connection that's turned away before it has signed in is closed straight after its `bye`. If it goes on sending, it's reset, and may then miss the `bye`.
- A console has 10 minutes to send each line, and a new connection has 10 seconds to send its first. As for a pack, part of a line buys no time. A line that arrives in time counts, even if the station is held up.
- There's room for 1,000 packs, and consoles don't count toward that. A small machine takes only as many as could all fall behind at once, about 150 for each 256 MB, and keeps at least an eighth of its connections for consoles and newcomers.
- A line may have 256 bytes, and end in LF or CR LF. A longer or blank one is a `bad_command`.
- CONSOLE_TOKENS is required. It may also be a JSON object, as in `{"TOKEN": "NAME"}`, whose members count as pairs. With `{}`, no console can sign in.
- A CONSOLE_TOKENS whose only fault is of another kind, such as a missing colon, a repeated token or a tab, also exits with 2, but no pair is blamed.
- In a patch file, a line of only spaces and tabs is blank, and the last line needs no ending. A `#` only starts a comment as a line's first byte. A byte order mark that isn't at the very start is like any other bytes. Two packs may have the same key.
- A patch file's bad line is blamed even if the file also has too many packs.
- With a patch, a name that no pack could have gets `bad_key`, like any unknown one. A `pack` line with no name, or with a word after its key, is a `bad_command`.
- A pack that has left a channel is still told when it's unpatched from it. Leaving a channel that it isn't patched to is `ok`.
- A `patch` or an `unpatch` that changes nothing isn't logged.
- A `limit` that changes nothing isn't logged either. Its N is read as the command line's is, so `+3` and `03` are both 3.
- A line that isn't UTF-8 is a `bad_command`, even if the fault is in a `limit`'s N.
