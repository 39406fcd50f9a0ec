// Which values of CONSOLE_TOKENS the station starts with, and that each of those tokens signs in.
import json
import server/scenarios { close, run_command }
import ./rig { send, start_station, token, with_machine }

with scenarios

// All that's printed is compared, so no token or name can be in it.
fn expect_blamed(value: Str, pair: Int) {
  with_machine(() => {
    station = start_station("stage:1 cams:1", tokens: value)
    expect station.wait_for_exit(1s) == 2
    expect station.stdout() == ""
    expect station.stderr()
      == "error: CONSOLE_TOKENS: a token has 16 to 248 bytes, and no space. Pair {pair} breaks that\n"
  })
}

fn expect_accepted(value: Str, tokens: [Text]) {
  with_machine(() => {
    station = start_station("stage:1 cams:1", tokens: value)
    expect station.wait_for_exit(1s) is none
    for given in tokens { expect_signs_in(given) }
  })
}

fn expect_signs_in(given: Str) {
  for ending in ["\n", "\r\n"] {
    expect send("console", "console {given}{ending}") == "ok\n"
    close("console")
  }
}

// The two ways to write CONSOLE_TOKENS.
type Form = commas | object

fn Form.write(self, tokens: [Text]) -> Text {
  match self {
    :commas => tokens.map(given => "dee:{given}").join(",")
    :object => " \{{tokens.map(given => "{json.quote(given)}: \"dee\"").join(", ")}}"
  }
}

test "the station doesn't start without a console token" {
  with_machine(() => {
    result = run_command("--listen 127.0.0.1:8090 stage:2")
    expect result.exit_code == 2 and result.stderr.contains("CONSOLE_TOKENS")
  })
}

test "the station doesn't start with a token that can't sign in" {
  expect_blamed("director:{each("break a leg on opening night", "k".repeat(249))}", 1)
}

test "the station doesn't start with a token that can be guessed" {
  expect_blamed("director:{each("1234", "k".repeat(15))}", 1)
  expect_blamed("director:kkkkkkkkkkkkkkkk,deputy:1234", 2)
  expect_blamed("0123456789abcdef0123456789abcdef:director", 1)  // The two are swapped.
}

test "a pair that breaks the rule is blamed, whatever else is wrong" {
  expect_blamed("director,deputy:1234", 2)
  expect_blamed(each(Form.all).write([token, token, "1234"]), 3)
}

test "a token is all that follows its pair's first colon" {
  expect_accepted("director:kkkkkkkkkkkkkkkk,deputy:abcdefgh:ijklmnop", [
    "kkkkkkkkkkkkkkkk", "abcdefgh:ijklmnop",
  ])
}

test "a token of 16 or of 248 bytes signs in" {
  given = "k".repeat(each(16, 248))
  expect_accepted("director:{given}", [given])
}

test "tokens that are wrong in some other way are refused, and no pair is blamed" {
  value = each(
    "director",
    "dee:{token},",
    ":{token}",
    "dee:{token},eve:{token}",
    "dee:{token}\tk",
    "dee:{token}\u{10fe80}",  // The library takes this for a byte that isn't UTF-8.
    `{"1234": "dee"`,
  )

  with_machine(() => {
    station = start_station("stage:1 cams:1", tokens: value)
    expect station.wait_for_exit(1s) == 2
    expect station.stderr().starts_with("error: CONSOLE_TOKENS: it has to be name:token pairs")
  })
}

test "the rule for tokens doesn't apply to names, and there may be no pairs" {
  expect_accepted("the director:{token},d:{token}0", [token, "{token}0"])
  expect_accepted("\{}", [])
}

test "no token of under 16 bytes is accepted, wherever it is" {
  pair = each(1..=3)
  var given = ["{token}1", "{token}2", "{token}3"]
  given[pair - 1] = "k".repeat(each(0..16))
  expect_blamed(each(Form.all).write(given), pair)
}

test "whatever character a token has, it signs in or the station doesn't start" {
  given = "{"k".repeat(each(0, 16))}{Char(u8(each(1..=160)))}{"k".repeat(16)}"
  with_machine(() => {
    station = start_station("stage:1 cams:1", tokens: each(Form.all).write([given]))
    match station.wait_for_exit(1s) {
      some(code) => expect code == 2
      none => expect_signs_in(given)
    }
  })
}

const letters: List<Text> = ["k", ":", "\\", "}", "é", "\u{a0}", "🎭"]

type Letter = Int where 0 <= it < letters.size
type Margin = Int where 0 <= it <= 2
type Flaw = too_short | too_long | space_first | space_inside | space_last

// A token that's near one of the limits on its size.
data Draft { is_long: Bool, margin: Margin, letter: Letter, flaw: Flaw? }

// It has its pair's number in it, since no two tokens may be the same.
fn Draft.spell(self, pair: Int) -> Text {
  size = match @flaw {
    some(:too_short) => 15 - @margin
    some(:too_long) => 249 + @margin
    else => if @is_long { 248 - @margin } else { 16 + @margin }
  }

  first = if @flaw is some(:space_first) { " " } else { "" }
  inside = if @flaw is some(:space_inside) { " " } else { "" }
  last = if @flaw is some(:space_last) { " " } else { "" }
  start = "{first}{pair}{inside}{letters[@letter]}"
  start + "k".repeat(size - start.size - last.size) + last
}

test "every token signs in, or else the first pair that breaks the rule is blamed" (
  form: Form,
  first: Draft,
  others: [Draft?; 2],
) {
  drafts = [first] + others.filter_map(draft => draft)
  tokens = List.filled_by(drafts.size, index => drafts[index].spell(index + 1))
  match drafts.find_where(draft => draft.flaw is not none) {
    some(index) => expect_blamed(form.write(tokens), index + 1)
    none => expect_accepted(form.write(tokens), tokens)
  }
}
