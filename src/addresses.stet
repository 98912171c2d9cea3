// Finds the web addresses in a text. What looks like a file's name in one is no reference.
part of references

// It runs from http:// or https:// to the next white space, quote or bracket, or its cell's end.
data Address { start: Size, end: Size }

// Returns them in order.
fn Document.addresses(self) -> List<Address> {
  separator: u8? = if @syntax is :csv { csv_cells.separator(@bytes) } else { none }
  var found = List<Address>(), at: Size = 0, is_quoted = false
  while at < @bytes.size {
    if may_be_scheme(@bytes[at..]) and (@spells("http://", at) or @spells("https://", at)) {
      end = @address_end(at, if is_quoted { none } else { separator })
      found.push(Address { start: at, end })
      at = end
    } else {
      if @syntax is :csv { is_quoted = csv_cells.is_quoted_after(@bytes, at, is_quoted) }
      at += 1
    }
  }

  found
}

fn is_in_address(addresses: [Address], at: Size) -> Bool {
  next = addresses.get(addresses.partition_point(address => address.end <= at)) else return false
  next.start <= at
}

// A quick look for "ht", or for an escape that could be one of those letters.
fn may_be_scheme(rest: [u8]) -> Bool {
  rest is ['h' | 'H', 't' | 'T' | '&' | '\\', ..] | ['&', '#', ..] | ['\\', 'u', ..]
}

// Whether the text has this word here, in any case, and with or without escapes.
fn Document.spells(self, word: Str, start: Size) -> Bool {
  var at = start
  for wanted in word.chars {
    (c, size) = @escape_at(at) else @bytes.decode_char(at) else return false
    if c.lower_ascii() != wanted { return false }
    at += size
  }

  true
}

fn Document.address_end(self, start: Size, separator: u8?) -> Size {
  var at = start
  while @bytes.get(at) is some(byte) and byte != separator {
    if @escape_at(at) is some((c, size)) {
      if ends_address(c) { break }
      at += size
    } else {
      if @bytes.decode_char(at) is some((c, _)) and ends_address(c) { break }
      if @encoding.legacy_char(byte) is some(c) and ends_address(c) { break }
      at += 1
    }
  }

  at
}

fn ends_address(c: Char) -> Bool {
  c.is_space()
    or c is '"' | '\'' | '`' | '<' | '>' | '\u{ff02}' | '\u{ff07}'
    or unicode.category(c).label is "Ps" | "Pe" | "Pi" | "Pf"
}

// An address may have its slashes escaped in any syntax, as it does in a web page's script.
fn Document.escape_at(self, at: Size) -> (Char, Size)? {
  rest = @bytes[at..]
  if rest.starts_with(`\/`) { ('/', 2) } else { @syntax.first_escape(rest) }
}
