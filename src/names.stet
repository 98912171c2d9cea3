// What a file's name and folder say about it, without looking at any other file.
import ./paths

// README.md lists both kinds.
const master_formats: List<Text> = [
  "3f", "3fr", "arw", "cr2", "cr3", "crw", "dcr", "dng", "erf", "fff", "iiq", "kdc", "mef", "mos",
  "mrw", "nef", "nrw", "orf", "pef", "raf", "raw", "rw2", "rwl", "sr2", "srf", "srw", "tif", "tiff",
  "x3f",
]

const export_formats: List<Text> = [
  "jpg", "jpeg", "png", "webp", "heic", "avif", "jxl", "jp2", "bmp", "gif",
]

// The words that mark a file as a companion, as in frame12_print.jpg.
const labels: List<Text> = [
  "crop", "crops", "cropped", "edit", "edits", "edited", "mask", "note", "notes", "preview",
  "print", "prints", "proof", "settings", "thumb", "thumbnail",
]

const companion_folders: List<Text> = [
  "crops", "edits", "masks", "notes", "presets", "prints", "profiles", "settings",
]

pub const separators = ascii_set(" ._-")
const digits = ascii_set("0123456789")

pub type Format = master | export | other

pub data Name {
  // What comes before the labels and extensions, in lower case. That's "frame12" for Frame12.tif,
  // frame12.tif.xmp and frame12_print_2.jpg.
  title: Text,
  // The title without a last word such as 8x10 or "back". Such a word is only a label if there's a
  // picture by the shorter title, since gran_6x6.tif may well be a scan.
  short_title: Text?,
  has_label: Bool,
  format: Format,
}

pub fn Name.new(file_name: Str) -> Name {
  lower = file_name.lower_ascii()
  stem = without_extensions(lower)
  words = stem.split_in(separators)
  var title_size = 0, last_word = ""
  for index, word in words {
    if index > 0 {
      if is_label(word) { break }
      title_size += 1
      last_word = word
    }

    title_size += word.size
  }

  is_shortened = last_word == "back" or is_print_size(last_word)
  Name {
    title: stem[..title_size],
    short_title: if is_shortened { stem[..title_size - last_word.size - 1] } else { none },
    has_label: words.any(is_label),
    format: format_of(extension_of(lower)),
  }
}

// Returns what follows the last dot, or "" if there's no dot.
pub fn extension_of(file_name: Str) -> Str { file_name.cut_last('.').1 else "" }

pub fn format_of(extension: Str) -> Format {
  if master_formats.has(extension) { return :master }
  if export_formats.has(extension) { :export } else { :other }
}

// A picture's extension ends the stem wherever it is, as in frame12.tif.out.pp3.
fn without_extensions(file_name: Str) -> Str {
  var end = 0
  for index, part in file_name.split('.') {
    if index > 0 and format_of(part) is not :other { return file_name[..end - 1] }
    end += part.size + 1
  }

  file_name.cut_last('.').0
}

// A label may be numbered, as in "crop2".
fn is_label(word: Str) -> Bool { labels.has(word.trim_end_chars(digits)) }

fn is_print_size(word: Str) -> Bool {
  (width, some(height)) = word.cut('x') else return false
  width.to_u64() is not none and height.to_u64() is not none
}

// Returns the folder whose scans the files in `folder` go with. That's the folder itself, unless
// it's in a companion folder such as prints. The names above `top` don't count.
pub fn home_of(top: Str, folder: Str) -> Text {
  inside = paths.below(top, folder) else panic("the folder is outside the archive")
  var home: Text = top
  for part in inside.split('/') {
    if part.is_empty() or companion_folders.has(part.lower_ascii()) { break }
    home.add("/{part}")
  }

  home
}

test "labels and extensions aren't part of the title" {
  file_name = each(
    "Frame12.TIF",
    "frame12.tif.xmp",
    "frame12.tif.out.pp3",
    "frame12.notes.txt",
    "frame12",
    "frame12_print_2.jpg",
    "frame12-crop2 faces.png",
  )
  expect Name(file_name).title == "frame12"
}

expect Name("1962.06 gran.xmp").title == "1962.06 gran"
expect Name("frame12-2_print.jpg").title == "frame12-2"
expect Name("frame12_8x10_print.jpg").short_title == "frame12"
expect Name("gran_back_garden.tif").short_title is none
expect Name("notes.jpg").has_label and not Name("footprint.jpg").has_label
expect Name("a.tif.xmp").format == :other and Name("a.tif.jpg").format == :export
expect home_of("/prints", "/prints/roll/Prints/8x10") == "/prints/roll"
expect home_of("/prints", "/prints") == "/prints"

test "the title begins the name, whatever the name" (file_name: Text) {
  expect file_name.lower_ascii().starts_with(Name(file_name).title)
}
