// Reads the files that are where a copy would go, to compare them with the originals.
import io
import tasks
import ./paths
import ./references { Document }
import ./survey { Root }

// Paths are absolute. An `original` is in the archive, and a `path` is in the copies' folder.
pub trait Contents {
  // A disk that ignores case may have a file at a path that its listing spells another way.
  exists(self, path: Str) -> Bool fails io.Error

  // Whether a folder on the way to `path` is the archive, however it's spelled or mounted there.
  enters_archive(self, path: Str) -> Bool fails io.Error

  // Whether there's a plain file at `path`, with just the original's bytes.
  is_same(edit self, original: Str, path: Str) -> Bool fails io.Error

  // Returns none unless there's a plain file at `path`, and it's text.
  text_at(self, path: Str) -> Document? fails io.Error
}

// Compares each pair of files once.
pub type DiskContents {
  source: read Root,
  destination: read Root,
  answers: Map<(Text, Text), Bool>,
}

pub fn DiskContents.new(source: Root, destination: Root) -> DiskContents {
  DiskContents { source, destination, answers: Map() }
}

pub DiskContents is Contents {
  fn exists(self, path: Str) -> Bool { @destination.stat(path) is not none }

  fn enters_archive(self, path: Str) -> Bool {
    paths.folders_above(@destination.inside(path)).any(folder => {
      survey.stat_at(@destination.folder, folder) is some(found)
        and @source.folder.stat()?.is_same_file(found) == true
    })
  }

  fn is_same(edit self, original: Str, path: Str) -> Bool {
    pair: (Text, Text) = (original, path)
    if @answers.get(pair) is some(answer) { return answer }
    answer = have_same_bytes(
      @source, original, @destination, path,
    ) catch io.Error { reason: :denied, .. } {
      false
    }

    @answers[pair] = answer
    answer
  }

  fn text_at(self, path: Str) -> Document? {
    if @destination.stat(path)?.kind is not some(:file) { return none }
    @destination.document(@destination.inside(path)) catch io.Error { reason: :denied, .. } { none }
  }
}

// Scans from one scanner often have one size, so the first piece is small.
const first_piece_bytes = 4096
const max_piece_bytes = 1 << 20

fn have_same_bytes(source: Root, original: Str, destination: Root, path: Str) -> Bool {
  if destination.stat(path)?.kind is not some(:file) { return false }
  one = source.folder.open(source.inside(original))
  other = destination.folder.open(destination.inside(path))
  size = one.size()
  if other.size() != size { return false }

  var at = 0
  while at < size {
    _ = tasks.yield_now()
    if tasks.is_canceled() { fail other.error(:canceled) }
    count = min(at.clamp(first_piece_bytes, max_piece_bytes), size - at)
    piece = one.read_exact(at, count) else fail one.error(:changed)
    if other.read_exact(at, count) != piece { return false }
    at += count
  }

  true
}
