// Writes a new path in the place of a reference, in that reference's own style.
part of references

// Returns what to put in the place of `reference`, for it to lead to `target` once the document has
// gone from `old_place` to `place`. It keeps the reference's style. Returns none if the quotes
// or the cell around it can't hold that path.
pub fn Document.spelling(
  self,
  reference: Reference,
  previous_end: Size,
  old_place: Place,
  place: Place,
  tree: Tree,
  target: Str,
) -> List<u8>? {
  (old_base, base) = (old_place.base(reference.anchor), place.base(reference.anchor))
  (old_way, way) = (tree.route(old_base, reference.path), tree.route(base, reference.path))
  written = @bytes[reference.start..reference.end]
  if way.end == target and way.detours == old_way.detours { return copy written }

  // The new path is `head`, then some bytes of the old one, then `tail`.
  var head: Text = if reference.anchor is :absolute { target } else { paths.relative(base, target) }
  var kept: [u8] = [], tail = List<u8>()
  if not reference.is_known {
    (head, kept) = @with_new_start(written, reference.alphabet, old_base, base)
  } else if @last_link_above(reference, old_way, target) is some((to_link, rest)) {
    tail = try @escaped(rest, reference)
    if base == old_base { return concat([to_link, tail]) }
    (head, kept) = @with_new_start(to_link, reference.alphabet, old_base, base)
  }

  needs_dot = reference.path.starts_with("./")
    or @ends_longer_name(reference.start, reference.end, previous_end)
  if needs_dot and not head.starts_with("../") and not head.starts_with("/") {
    head.insert(0, "./")
  }

  concat([try @escaped(head, reference), kept, tail])
}

// Finds the last link in a reference that `target` lies under. Returns the reference's bytes as far
// as that link's slash, and the way from there to `target`.
fn Document.last_link_above(self, reference: Reference, way: Route, target: Str) -> ([u8], Text)? {
  link = try way.links.last_where(link => target.starts_with("{link.folder}/"))
  for end in reverse reference.start..reference.end {
    to_link = @bytes[reference.start..end]
    unescaped = @syntax.unescape(reference.alphabet.text_of(to_link)) else continue
    path = if reference.is_url { from_url(unescaped) else continue } else { unescaped }
    if path == reference.path[..link.size] { return (to_link, paths.relative(link.folder, target)) }
  }

  none
}

// Returns a path, or a part of one, as it's written in the place of `reference`.
fn Document.escaped(self, part: Str, reference: Reference) -> List<u8>? {
  var path: Text = part
  if reference.is_url or @is_markdown_link(reference.start) {
    path = path.split('/').map(name => system.raw_name_bytes(name).percent_encode()).join("/")
  }

  if not @can_hold(path, reference.start) { return none }

  var escaped = @syntax.escape(path)
  if escaped != path and @is_in_cdata(reference.start) { escaped = path }
  reference.alphabet.bytes_of(escaped)
}

// Whether `spelling` has a character that the text's reader would misread, more often than the
// reference that it replaces. The # in an escape such as &#39; doesn't count.
pub fn Document.adds_misread_character(self, reference: Reference, spelling: [u8]) -> Bool {
  if @encoding is not :legacy and not @misreads_hash { return false }

  was = reference.alphabet.text_of(@bytes[reference.start..reference.end])
  now = reference.alphabet.text_of(spelling)
  if @misreads_hash and @count_hashes(now) > @count_hashes(was) { return true }
  @encoding is :legacy
    and now.char_list().any(c => Int(c) >= 0x80 and now.count("{c}") > was.count("{c}"))
}

fn Document.count_hashes(self, written: Str) -> Int {
  (@syntax.unescape(written) else written).count("#")
}

// XML and JSON have escapes for whatever a path holds, and prose needs none.
fn Document.can_hold(self, path: Str, start: Size) -> Bool {
  before = @bytes[..start]
  match @syntax {
    :plain => not (path.has('\'') and is_in_quotes(before, '\''))
      and not (path.has('\\') and is_in_quotes(before, '"'))
    :csv => csv_cells.can_hold(@bytes, start, path)
    :prose | :xml | :json => true
  }
}

// Whether that quote is open on the last line. An apostrophe inside a word opens none.
fn is_in_quotes(before: [u8], quote: u8) -> Bool {
  var open: u8? = none, previous: u8 = ' '
  for byte in before.cut_last('\n').1 else before {
    if open == byte and not (byte == '"' and previous == '\\') {
      open = none
    } else if open is none and (byte == '"' or (byte == '\'' and not alphanumerics.has(previous))) {
      open = byte
    }

    previous = byte
  }

  open == quote or previous == quote
}

// XML has no escapes there. This searches far back, so it's only asked if the answer matters.
fn Document.is_in_cdata(self, start: Size) -> Bool {
  @syntax is :xml
    and @bytes[..start].cut_last_bytes("<![CDATA[").1 is some(section)
    and not section.contains("]]>")
}

// Returns the folders that a path from `old_base` has to begin with to lead from `base`, and the
// rest of it as it's written.
fn Document.with_new_start(
  self,
  written: [u8],
  alphabet: Alphabet,
  old_base: Str,
  base: Str,
) -> (Text, [u8]) {
  var reached: Text = old_base, rest = written
  while rest.cut('/') is (before, some(after)) {
    name = if @syntax is :json { before.strip_suffix(`\`) else before } else { before }
    next = paths.resolve(reached, alphabet.text_of(name))
    if name is not "." | ".." and paths.below(next, base) is none { break }
    reached = next
    rest = after
  }

  way = paths.relative(base, reached).trim_suffix("/")
  (if way.is_empty() { "" } else { "{way}/" }, rest)
}
