// Gets the picture's text from its file, or from standard input.
import io

pub table Refusal | message: LogLine {
  would_overwrite | "--out would overwrite the picture"
  utf16           | "the picture is in UTF-16, so save it as UTF-8"
}

pub Refusal is Shown {
  fn text(self) -> LogLine { @message }
}

// Opens the named file, or else standard input, unless that's where the animation would be saved.
pub fn open(named: Path?, out: Path?) -> io.Reader {
  redirected = if named is none { io.open_stdin() } else { none }
  if out is some(path) and is_picture(path, named, redirected) { fail Refusal.would_overwrite }

  if take redirected is some(file) { file.into_reader() } else { io.reader_or_stdin(named) }
}

// The picture's file is either named, or redirected to standard input. A pipe doesn't say where its
// text came from.
fn is_picture(path: Path, named: Path?, redirected: io.File?) -> Bool {
  if redirected is some(file) {
    return io.stat(path) is some(stat) and stat.is_same_file(file.stat())
  }

  named is some(source) and io.is_same_file(source, path)
}

// A picture's shapes need only ASCII, so its titles and comments may be in an older encoding.
pub fn decode(contents: [u8]) -> Text {
  claim if succeeds { result == contents.utf8_lossy() }

  if contents is [0xff, 0xfe, ..] | [0xfe, 0xff, ..] { fail Refusal.utf16 }
  contents.utf8_lossy()
}
