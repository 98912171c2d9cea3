// All that the program knows of CSV: where a cell ends, and what one can hold.

// The separator is the first comma or semicolon outside quotes.
pub fn separator(text: [u8]) -> u8 {
  var is_quoted = false
  for at, byte in text {
    if byte is ',' | ';' and not is_quoted { return byte }
    is_quoted = is_quoted_after(text, at, is_quoted)
  }

  ','
}

// Whether quotes are open after this byte. The one in 5" opens none.
pub fn is_quoted_after(text: [u8], at: Size, was_quoted: Bool) -> Bool {
  if text[at] != '"' { return was_quoted }
  not was_quoted and not (text.get(at - 1) is some(byte) and (byte.is_letter() or byte.is_digit()))
}

// Whether `path` can be written at `start` without adding a column.
//
// Unlike `is_quoted_after`, this counts every quote, even the one in 5". After such a mark it takes
// quoted cells for bare ones, and the reverse. That's meant to stay, and is among README.md's
// limits.
pub fn can_hold(text: [u8], start: Size, path: Str) -> Bool {
  not path.has(separator(text)) or text[..start].count(byte => byte == '"') % 2 == 1
}

expect separator(`"Gran, left";5" wide,a.tif`) == ';' and separator(`5" wide;a.tif`) == ';'
expect can_hold(`1962,"a.tif"`, 6, "x,y") and not can_hold("1962,a.tif", 5, "x,y")
