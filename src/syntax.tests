fn changes(source: Str) -> List<Text> { Syntax.edits(source).map(each => each.after) }

test "each kind of change" {
  expect changes("a < b") == ["a <= b", "a >= b"]
  expect changes("a <= b") == ["a < b", "a > b"]
  expect changes("a > b") == ["a >= b", "a <= b"]
  expect changes("a >= b") == ["a > b", "a < b"]
  expect changes("a == b; a != b") == ["a != b", "a == b"]
  expect changes("a is b; a is not b") == ["a is not b", "a is b"]
  expect changes("a in b; a not in b") == ["a not in b", "a in b"]
  expect changes("a + b; a - b; a * b; a / b") == ["a - b", "a + b", "a / b", "a * b"]
  expect changes("a // b; a % b; a ** b; a += b") == ["a / b", "a // b", "a * b", "a -= b"]
  expect changes("a << b; a >> b") == ["a >> b", "a << b"]
  expect changes("a & b; a | b; a ^ b") == ["a | b", "a & b", "a | b"]
  expect changes("a and b; a or b; not a; -b; ~c") == ["a or b", "a and b", "a", "b", "c"]
  expect changes("0; 2.5; 1e300; True; False") == ["1", "3.5", "0.0", "False", "True"]
  expect changes("min(a); max(a); any(a); all(a)") == ["max", "min", "all", "any"]
  expect changes("for a in b: break; continue") == ["continue", "break"]
}

test "a chain of comparisons is changed one link at a time" {
  expect changes("a == b == c") == ["a != b == c", "a == b != c"]
}

test "hints, text and a script's own block are left alone" {
  expect changes("def f(a: int | None) -> int | None:\n  b: L[1] = 'x'").is_empty()
  expect changes("f'\{a + 1}'; a @ b; None").is_empty()
  expect changes("if __name__ == '__main__':\n  f(1)\nelse:\n  f(5)") == ["6"]
}

test "an edit's place counts bytes, and its column counts characters" {
  expect Syntax.edits("pass\n'é'; a+b") == [
    Edit {
      start: 11,
      end: 14,
      replacement: "(a - b)",
      line: 2,
      column: 6,
      before: "a + b",
      after: "a - b",
    },
  ]
}

test "a file is decoded as Python would" {
  expect Syntax.decode(concat([[0xef, 0xbb, 0xbf], "a\r\nb\rc"])) == "a\nb\nc"
  expect Syntax.decode(concat(["# coding: latin-1\n#", [0xa3]])) == "# coding: latin-1\n#£"
  expect Syntax.decode([0xa3]) fails glue.LibraryError { .. }
}

test "an outline shows the tree, and not how it's laid out" {
  expect Syntax.outline("a+b*c") == Syntax.outline("(a + (b * c))  # the same")
  expect Syntax.outline("a+b*c") != Syntax.outline("(a+b)*c")
  expect Syntax.outline("[[a], b]") != Syntax.outline("[[a, b]]")
  expect Syntax.outline("1") != Syntax.outline("1.0")
  expect Syntax.outline("return 1") fails glue.LibraryError { .. }
}

test "True is turned into False in a pattern too" {
  expect changes("match a:\n case True: pass") == ["False"]
}

test "a value is altered wherever it stands" {
  (value, wrong) = each(("True", "False"), ("False", "True"), ("2", "3"), ("2.5", "3.5"))
  source = each(
    "a = X",
    "f(a=X)",
    "a[X:]",
    "\{X: a}",
    "lambda a=X: a",
    "[a for a in b if X]",
    "@f(X)\ndef g(): pass",
    "class C(a=X): pass",
    "a: b = X",
    "with f(X): pass",
    "try: pass\nexcept f(X): pass",
    "match a:\n case X: pass",
    "match a:\n case [X] | None: pass",
    "match a:\n case C(b=X): pass",
    "match a:\n case \{X: b}: pass",
    "match a:\n case b if X: pass",
  )
  expect changes(source.replace("X", value)) == [wrong]
}
