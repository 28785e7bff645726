// The names by which the user knows the tests, in the report and in --pin.
import unicode
import ./runner { Module, Test }

// A test's file is only named if the tests come from several.
pub fn name_of(modules: [Module], tests: [Test], position: Int) -> Text {
  test = tests[position]
  if tests.all(other => other.module == test.module) { return test.title() }
  "{modules[test.module].name}.py::{test.title()}"
}

// The report's tables replace the characters that aren't safe to print.
pub fn shown_name(modules: [Module], tests: [Test], position: Int) -> Text {
  unicode.format_table([[name_of(modules, tests, position)]], []).trim_suffix("\n")
}

pub data NoSuchTests { names: List<Text> }

// Returns the positions of the tests that have these names.
pub fn find_all(modules: [Module], tests: [Test], wanted: [Text]) -> Set<Int> {
  claim fails == any name in wanted {
    every test in 0..tests.size { shown_name(modules, tests, test) != name }
  }

  claim if succeeds {
    every test in 0..tests.size {
      result.has(test) == wanted.has(shown_name(modules, tests, test))
    }
  }

  var found = Set<Int>()
  if wanted.is_empty() { return found }

  shown = List.filled_by(tests.size, test => shown_name(modules, tests, test))
  unknown = wanted.filter(name => not shown.has(name))
  if not unknown.is_empty() { fail NoSuchTests { names: Set.of(unknown).keys() } }

  for test, name in shown {
    if wanted.has(name) { found.add(test) }
  }

  found
}
