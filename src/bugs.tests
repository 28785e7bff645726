import glue

fn versions(source: Str) -> List<Text> {
  found = Bugs.find(source)
  List.filled_by(found.edits.size, bug => found.version(bug))
}

test "each version has one change, and the rest of the text is untouched" {
  expect versions("x = a+1  # é\n") == ["x = (a - 1)  # é\n", "x = a+2  # é\n"]
}

test "a new operator keeps the operands of the old one" {
  expect versions("a / b ** c") == ["(a * b ** c)", "a / (b * c)"]
  expect versions("a and b or c") == ["((a and b) and c)", "(a or b) or c"]
}

test "awkward layouts lose no proposal" {
  source = """
    import math
    @cache(size=1+1)
    def f(a, *rest, b=-1):
        total = (a  # 'é' < 3
            + b) \\
            * 0x10
        total //= yield not(a, b)
        with a or b as c: return-c if 1<a<=1_000 else f"\{a!r:>\{b}}" + u'é'
        match a:
            case -1 | [2.5, *_] if not b: pass
        return [x**-2 for x in rest[1:-1] if (y := x % 2)], lambda: min(*a + b)
    """
  found = Bugs.find(source)
  expect found.left_out == 0 and found.edits.size == Syntax.edits(source).size
  expect found.line_of(3) == "def f(a, *rest, b=-1):"
}

test "a version that doesn't compile is left out" {
  found = Bugs.find("match a:\n  case \{1: b, 2: c}: pass")
  expect found.left_out == 1 and found.edits.map(each => each.after) == ["3"]
}

fn replacing(start: Size, end: Size, replacement: Str) -> Edit {
  Edit { start, end, replacement, line: 1, column: 1, before: "", after: "" }
}

test "a proposal that isn't exactly one change is left out" {
  good = replacing(0, 5, "a - b")
  unchanged = replacing(0, 5, "(a+b)")
  two_changes = replacing(0, 5, "c - b")
  out_of_range = replacing(0, 99, "a - b")
  Syntax.edits.answer_next([unchanged, two_changes, good, out_of_range])
  found = Bugs.find("a + b")
  expect found.edits == [good] and found.left_out == 3
}

test "an original that doesn't compile is refused" {
  expect Bugs.find("def f(:") fails glue.LibraryError { .. }
}

test "a sum of many terms can be altered" {
  expect Bugs.find("a" + " + a".repeat(400)).edits.size == 400
}

test "a comparison that touches its keyword is still flipped" {
  found = Bugs.find("if(a)>b: pass")
  expect found.left_out == 0 and found.edits.map(each => each.after) == ["a >= b", "a <= b"]
}

fn trees(source: Str) -> List<List<Text>> { versions(source).map(text => Syntax.outline(text)) }

test "code has the same bugs however tightly it's written" {
  (before, after) = each(
    ("return", ""),
    ("while", ": pass"),
    ("x = y if", "else z"),
    ("assert not", "and y"),
    ("x = [y for y in", "if z]"),
  )
  code = each("(a)<(b)", "(a)==(b)", "(a)+(b)", "(a)or(b)", "-(a)", "~1.", ".5", "[0xf.real]")
  tight = "def f():\n {before}{code}{after}"
  loose = "def f():\n {before} {code.replace(".real", " .real")} {after}"
  expect Bugs.find(tight).left_out == 0 and trees(tight) == trees(loose)
}

test "a number in a pattern is altered wherever it stands" {
  number = each("2", "-2", "-2.5")
  pattern = each(number, "[{number}]", "\{{number}: b}", "\{'b': {number}}", "C(b={number})")
  expect Bugs.find("match a:\n case {pattern}: pass").left_out == 0
}
