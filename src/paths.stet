// Paths as text. An absolute path here begins with a slash, and has no empty, `.` or `..` part.
// The top of the file system is therefore "", so that "{folder}/{name}" works for every folder.

pub fn folder_of(path: Str) -> Str { path[..path.bytes.find_last('/') else 0] }

pub fn name_of(path: Str) -> Str {
  (before, after) = path.cut_last('/')
  after else before
}

// Returns the folders that a relative path leads through, with the outermost first.
pub fn folders_above(path: Str) -> List<Text> {
  var folders = List<Text>()
  for at, byte in path.bytes {
    if byte == '/' { folders.push(path[..at]) }
  }

  folders
}

// Returns the part of `path` that's below `folder`, which is "" for the folder itself.
pub fn below(folder: Str, path: Str) -> Text? {
  rest = try path.strip_prefix(folder)
  if rest.is_empty() { return "" }
  try rest.strip_prefix("/")
}

// Follows `path` from `folder` by its spelling alone, without looking for links.
pub fn resolve(folder: Str, path: Str) -> Text {
  var reached: Text = if path.starts_with("/") { "" } else { folder }
  for part in path.split('/') {
    match part {
      "" | "." => {}
      ".." => reached.truncate(folder_of(reached).size)
      else => reached.add("/{part}")
    }
  }

  reached
}

// Returns the shortest path that leads from `folder` to `path`.
pub fn relative(folder: Str, path: Str) -> Text {
  require path.is_empty() or path.starts_with("/")

  var climb = "", above = folder
  loop {
    if below(above, path) is some(rest) { return climb + rest }
    climb.add("../")
    above = folder_of(above)
  }
}

expect resolve("/a/b", "../c/./d.tif") == "/a/c/d.tif"
expect resolve("/a/b", "///c.tif") == "/c.tif"
expect resolve("/a", "../../c.tif") == "/c.tif"
expect folders_above("a/b/c.tif") == ["a", "a/b"]
expect below("/a", "/ab/c") is none
expect relative("/a/b", "/a/bc/d.tif") == "../bc/d.tif"

type Part = a | b | ab

test "a relative path leads to its target" (from: List<Part>, to: List<Part>) {
  folder = from.map(part => "/{part}").join("")
  path = to.map(part => "/{part}").join("")
  expect resolve(folder, relative(folder, path)) == path
}
