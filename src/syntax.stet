// Reads Python source with Python's ast module, and never runs it. syntax.py answers the port.
import glue

// A proposed change, which replaces the source's bytes from start to end.
pub data Edit {
  start: Size,
  end: Size,
  replacement: Text,
  line: Size,
  column: Size,  // Lines and columns start at 1, and a column counts characters.
  before: Text,  // This and `after` are the changed code, as it's shown to the user.
  after: Text,
}

pub port Syntax {
  // Decodes a file as Python does, by its byte-order mark or coding line. Line breaks become LF.
  decode(file: [u8]) readonly -> Text fails glue.LibraryError

  // Proposes small bugs, in the order of the source.
  edits(source: Str) readonly -> List<Edit> fails glue.LibraryError

  // Describes each node of the syntax tree, parents first, in enough detail that different trees
  // have different outlines. It fails if the source doesn't compile.
  outline(source: Str) readonly -> List<Text> fails glue.LibraryError
}
