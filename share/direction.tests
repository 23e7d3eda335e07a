// A browser keeps what's between U+2068 and U+2069 from moving anything outside them (Unicode's
// UAX #9). So all that runs from right to left has to be there, with nothing that could end it
// early, and no other control is allowed at all.
pub fn steers_nothing(text: Str) -> Bool {
  var is_inside = false
  for c in text.chars {
    match Int(c) {
      0x2068 if not is_inside => is_inside = true
      0x2069 if is_inside => is_inside = false
      0x202A..=0x202E | 0x2066..=0x2069 => return false
      0x0A | 0x0D | 0x1C..=0x1E | 0x85 | 0x2029 if is_inside => return false
      0x05D0..=0x05EA | 0x061C..=0x0669 | 0x200F if not is_inside => return false
      else => {}
    }
  }

  not is_inside
}

table Piece        | text: Str                    | shown: Str {
  letter           | "a"                          | "a"
  digit            | "1"                          | "1"
  accent           | "\u{E9}"                     | "\u{E9}"
  hebrew           | "\u{5D3}"                    | "\u{5D3}"
  arabic           | "\u{639}"                    | "\u{639}"
  arabic_digit     | "\u{661}"                    | "\u{661}"
  mark             | "\u{200F}"                   | "\u{200F}"
  embedding        | "\u{202A}\u{202B}"           | ""
  end_of_embedding | "\u{202C}"                   | ""
  override         | "\u{202D}\u{202E}"           | ""
  isolate          | "\u{2066}\u{2067}\u{2068}"   | ""
  end_of_isolate   | "\u{2069}"                   | ""
  line_break       | "\r\n"                       | "  "
  paragraph        | "\u{1C}\u{1E}\u{85}\u{2029}" | "    "
}

test "whatever a name is made of, it keeps its letters and steers nothing" (pieces: List<Piece>) {
  name = isolated(pieces.map(it => it.text).join(""))
  letters = pieces.map(it => it.shown).join("")
  expect steers_nothing("By {name} · 10:00")
  expect name == letters or name == "\u{2068}{letters}\u{2069}"
}
