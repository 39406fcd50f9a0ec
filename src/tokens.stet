// The console's tokens. The library that holds them accepts some that can be guessed or don't fit
// in a console's line. It keeps only their hashes, so they're checked here first.
import json
import settings
import server/config
import ./protocol { max_line_size }

const min_size = 16  // A client can try over 20,000 tokens a second.
const max_size = max_line_size - "console ".size

pub fn from_env() -> config.Tokens {
  if settings.secret("CONSOLE_TOKENS") is some(value) {
    for index, token in tokens_in(value.expose().exact_bytes()) {
      if token is some(given) and not is_allowed(given) {
        // A name isn't shown either, since it may have been swapped with its token.
        fail config.invalid(
          "CONSOLE_TOKENS",
          "a token has {min_size} to {max_size} bytes, and no space. Pair {index + 1} breaks that",
        )
      }
    }
  }

  config.tokens_from_env("CONSOLE_TOKENS")
}

// The library refuses tabs, line breaks and other control characters.
fn is_allowed(token: [u8]) -> Bool { min_size <= token.size <= max_size and not token.has(' ') }

// Each pair's token, from `NAME:TOKEN,…` or `{"TOKEN": "NAME", …}`. What isn't a pair has none, and
// is left for the library to refuse.
fn tokens_in(value: [u8]) -> List<List<u8>?> {
  if not value.trim_start().starts_with("\{") {
    return value.split(',').map(pair => pair.cut(':').1.map(token => copy token))
  }

  object = json.parse_with(value, json.Options { allow_duplicates: true }) catch _ { return [] }
  pairs = object.root().as_object() else return []
  pairs.map(pair => some(copy pair.name.bytes))
}
