// Keeps a name or a title from changing the direction of the words around it. This works on text,
// and not with <bdi>, since a dialog's question and a refusal aren't markup.

// A name or a title as it should be shown. One that runs from right to left goes between U+2068 and
// U+2069, so that a browser lays it out by itself.
pub fn isolated(text: Str) -> Text {
  plain = without_controls(text)
  for c in plain.chars {
    if may_run_leftward(c) { return "\u{2068}{plain}\u{2069}" }
  }

  plain
}

// Drops the invisible characters that begin or end a change of direction, and makes each end of a
// paragraph a space. Either kind could break out of an isolate.
pub fn without_controls(text: Str) -> Text {
  var plain = ""
  for c in text.chars {
    match Int(c) {
      0x202A..=0x202E | 0x2066..=0x2069 => {}
      0x0A | 0x0D | 0x1C..=0x1E | 0x85 | 0x2029 => plain.push(' ')
      else => plain.push_char(c)
    }
  }

  plain
}

// The right-to-left mark, and the ranges that Unicode keeps for scripts that are written that way.
fn may_run_leftward(c: Char) -> Bool {
  Int(c) is 0x200F | 0x0590..=0x08FF | 0xFB1D..=0xFDFF | 0xFE70..=0xFEFF | 0x10800..=0x10FFF
    | 0x1E800..=0x1EFFF
}
