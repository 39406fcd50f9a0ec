const key = "key0000000000001"
const channels: List<Name> = ["stage", "cams"]

test "a file's packs keep their order, whatever is between their words and lines" {
  (gap, ending) = (each(" ", "\t", " \t "), each("\n", "\r\n"))
  lines = [
    "# Act one",
    "sm {key} cams stage",
    "",
    " ",
    " cam {key}# cams cams ",
    "#x",
    "spare {key}",
  ]
  contents = lines.join(ending).replace(" ", gap) + each("", ending)
  (patch, keys) = parse(contents, channels)
  expect patch.map((pack, patched) => "{pack}:{patched.keys().join(",")}")
    == ["sm:cams,stage", "cam:cams", "spare:"]
  expect keys.accepts("sm", key) and keys.accepts("spare", key) and keys.accepts("cam", "{key}#")
  expect not keys.accepts("cam", key) and not keys.accepts("SM", key)
}

test "the first bad line is blamed, counting blank lines and comments" {
  (line, flaw) = each(
    ("an/n {key}", Flaw.bad_name),
    ("{"a".repeat(33)} {key}", :bad_name),
    (" # a comment", :bad_name),
    ("ann\u{c}{key}", :bad_name),
    ("ann", :bad_key),
    ("ann cams", :bad_key),
    ("ann {key}\rcams", :bad_key),
    ("sm {key}0", :repeated_name),
    ("ann {key} cams Stage", :unknown_channel),
    ("ann {key} cams # a comment", :unknown_channel),
  )

  expect parse("# Act one\n\nsm {key}\n{line}\n?\n", channels) fails BadLine { number: 4, flaw }
}

test "a key has only printable ASCII, and a comment may have any bytes" {
  byte = u8(each(0..=255))
  expect (parse_key(concat([key, [byte]])) is not none) == (33 <= byte <= 126)
  expect parse(concat(["#", [byte], "#\nsm {key}"]), channels).0.keys() == ["sm"]
}

type Line = blank | comment | sm | cam | keyless

table Line.spelling(self) -> Str {
  :blank   => " "
  :comment => "# Act \u{feff}one"
  :sm      => "sm key0000000000001 cams"
  :cam     => "\tcam key0000000000002"
  :keyless => "ann"
}

// The packs and keys of a file, or else the line that it's refused for.
fn reading(contents: Str) -> Text {
  (patch, keys) = parse(contents, channels) catch e { return "{e}" }
  patch.map((pack, patched) => "{pack} {keys.by_pack.get(pack) else ""} {patched.keys()}").join(",")
}

test "a file means the same however an editor saves it" (lines: List<Line>) {
  spelled = lines.map(line => line.spelling())
  ending = each("\n", "\r\n")
  saved = each("", "\u{feff}") + spelled.join(ending) + each("", ending)
  expect reading(saved) == reading(spelled.join("\n"))
}
