// The altered versions of a module. Python proposes them, and each is kept only once its text has
// been parsed again and found to differ from the original in exactly one place.
import ./syntax { Edit, Syntax }

pub type Bugs {
  pub readonly original: Text,
  pub readonly edits: List<Edit>,
  pub readonly left_out: Int,  // This many proposals didn't compile, or weren't one change.
}

// Fails if the original doesn't compile.
pub fn Bugs.find(original: Str) -> Bugs {
  claim if succeeds { result.original == original }

  // The very text that `version` returns was parsed, and its outline is one change from the
  // original's.
  claim if succeeds {
    any Syntax.outline(source) returned outline {
      source == original
        and every bug in 0..result.edits.size { was_one_change(outline, result.version(bug)) }
    }
  }

  outline = Syntax.outline(original)
  proposals = Syntax.edits(original)
  var edits = List<Edit>()
  for proposal in proposals {
    invariant every kept in edits {
      try_apply(original, kept) is some(text) and was_one_change(outline, text)
    }

    text = try_apply(original, proposal) else continue
    altered = Syntax.outline(text) catch _ { continue }
    if is_one_change(outline, altered) { edits.push(proposal) }
  }

  Bugs { original, edits, left_out: proposals.size - edits.size }
}

spec fn was_one_change(outline: [Text], text: Str) -> Bool {
  any Syntax.outline(source) returned altered { source == text and differs_once(outline, altered) }
}

// Returns the module's source with just this bug in it.
pub fn Bugs.version(self, bug: Int) -> Text {
  // It has the edit that the report lists under this bug, and the rest of the text is untouched.
  claim result.bytes
    == @original.bytes[..@edits[bug].start]
      + @edits[bug].replacement.bytes
      + @original.bytes[@edits[bug].end..]

  try_apply(@original, @edits[bug]) else panic("an edit is only kept if it fits")
}

// Returns the line of the original where this bug starts.
pub fn Bugs.line_of(self, bug: Int) -> Str {
  @original.split('\n').get(@edits[bug].line - 1) else panic("Python counts lines by LF")
}

fn try_apply(source: Str, change: Edit) -> Text? {
  head = try source.slice(0, change.start)
  tail = try source.slice(change.end, source.size)
  "{head}{change.replacement}{tail}"
}

spec fn is_replaced_at(before: [Text], after: [Text], at: Int) -> Bool {
  after.size == before.size and every i in 0..before.size { (before[i] == after[i]) == (i != at) }
}

spec fn is_removed_at(before: [Text], after: [Text], at: Int) -> Bool {
  after.size == before.size - 1 and every i in 0..after.size {
    after[i] == if i < at { before[i] } else { before[i + 1] }
  }
}

// One label of the outline is replaced or removed, and all the others stay as they were.
spec fn differs_once(before: [Text], after: [Text]) -> Bool {
  any at in 0..before.size {
    is_replaced_at(before, after, at) or is_removed_at(before, after, at)
  }
}

fn is_one_change(before: [Text], after: [Text]) -> Bool {
  claim result == differs_once(before, after)

  var same = 0
  while same < before.size and same < after.size and before[same] == after[same] { same += 1 }

  if same == before.size { return false }
  if after.size == before.size { return before[same + 1..] == after[same + 1..] }
  before[same + 1..] == after[same..]
}
