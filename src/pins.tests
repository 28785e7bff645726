// Tests of --pin, through the whole command.
import ./helpers/command { fee, report_on, run_on }
import ./runner { Runner }

fn pinning(names: [Text]) -> List<Text> { names.flat_map(name => ["--pin", name]) }

const incident_tests = """
  from fee import fee

  def test_large():
      assert fee(11) == 16

  def test_incident():
      assert fee(11) == 16
      assert fee(20) == 25

  def test_small():
      assert fee(10) == 0
  """

test "a pinned test is kept in place of a cheaper one that catches the same bugs" {
  expected = """
    The full suite catches 6 of 6 bugs, with 3 tests and 7 steps.
    The smaller suite catches the same, with 2 tests and 5 steps.

    Keep (2):
      test_incident  catches 4 bugs  dropping it loses #1 #2 #5; pinned
      test_small     catches 3 bugs  dropping it loses #3 #6

    Redundant (1):
      test_large  catches the same bugs as test_incident
    """
  expect report_on([("fee.py", fee), ("test_fee.py", incident_tests)], pinning(["test_incident"]))
    == expected
}

test "other tests are only chosen for the bugs that no pinned test catches" {
  tests = """
    from fee import fee

    def test_both():
        assert fee(10) == 0
        assert fee(11) == 16

    def test_small():
        assert fee(10) == 0

    def test_large():
        assert fee(11) == 16
    """
  expected = """
    The full suite catches 6 of 6 bugs, with 3 tests and 7 steps.
    The smaller suite catches the same, with 2 tests and 4 steps.

    Keep (2):
      test_small  catches 3 bugs  dropping it loses #3 #6
      test_large  catches 4 bugs  dropping it loses #1 #2 #5; pinned

    Redundant (1):
      test_both  is covered by test_small, test_large
    """
  expect report_on([("fee.py", fee), ("test_fee.py", tests)], pinning(["test_large"])) == expected
}

const row_and_method_tests = """
  import pytest
  from fee import fee

  @pytest.mark.parametrize("x, due", [(11, 16), (10, 0), (0, 0)])
  def test_fee(x, due):
      assert fee(x) == due

  class TestFee:
      def test_large(self):
          assert fee(11) == 16
  """

test "a row and a method can be pinned" {
  expected = """
    The full suite catches 6 of 6 bugs, with 4 tests and 8 steps.
    The smaller suite catches the same, with 2 tests and 4 steps.

    Keep (2):
      test_fee[10-0]       catches 3 bugs  dropping it loses #3 #6; pinned
      TestFee::test_large  catches 4 bugs  dropping it loses #1 #2 #5; pinned

    Redundant (2):
      test_fee[11-16]  catches the same bugs as TestFee::test_large; keep its code for test_fee[10-0]
      test_fee[0-0]    is covered by test_fee[10-0]; keep its code for test_fee[10-0]
    """
  expect report_on([("fee.py", fee), ("test_fee.py", row_and_method_tests)], pinning([
    "TestFee::test_large", "test_fee[10-0]",
  ])) == expected
}

test "a pin names the file if the report does, may be repeated, and leaves the table alone" {
  test_a = """
    from fee import fee

    def test_large():
        assert fee(20) == 25

    def test_zero():
        assert fee(0) == 0
    """
  test_b = """
    from fee import fee

    def test_large():
        assert fee(30) == 35
    """
  expected = """
    The full suite catches 4 of 6 bugs, with 3 tests and 6 steps.
    The smaller suite catches the same, with 2 tests and 4 steps.

    Keep (2):
      test_a.py::test_zero   catches 2 bugs  dropping it loses #6
      test_b.py::test_large  catches 3 bugs  dropping it loses #1 #2; pinned

    Redundant (1):
      test_a.py::test_large  catches the same bugs as test_b.py::test_large

    Bugs that nothing caught (2):
      #3  fee.py:2:21  `x > 10` -> `x >= 10` in `return x + 5 if x > 10 else 0`
      #5  fee.py:2:25  `10` -> `11` in `return x + 5 if x > 10 else 0`

    Catches, with equivalent tests merged (2):
      test_a.py::test_large, test_b.py::test_large: #1 #2 #4
      test_a.py::test_zero: #4 #6

    All bugs (6):
      #1  fee.py:2:12  `x + 5` -> `x - 5` in `return x + 5 if x > 10 else 0`
      #2  fee.py:2:16  `5` -> `6` in `return x + 5 if x > 10 else 0`
      #3  fee.py:2:21  `x > 10` -> `x >= 10` in `return x + 5 if x > 10 else 0`
      #4  fee.py:2:21  `x > 10` -> `x <= 10` in `return x + 5 if x > 10 else 0`
      #5  fee.py:2:25  `10` -> `11` in `return x + 5 if x > 10 else 0`
      #6  fee.py:2:33  `0` -> `1` in `return x + 5 if x > 10 else 0`
    """
  options: List<Text> = [
    "--pin", "test_b.py::test_large", "--table", "--pin", "test_b.py::test_large",
  ]
  expect report_on([("fee.py", fee), ("test_a.py", test_a), ("test_b.py", test_b)], options)
    == expected
}

test "a pinned name may have a comma and a space" {
  tests = """
    import pytest
    from fee import fee

    def test_small():
        assert fee(10) == 0

    def test_large():
        assert fee(11) == 16

    def test_both():
        assert fee(10) == 0
        assert fee(11) == 16

    @pytest.mark.parametrize("amounts", ["10, 11"])
    def test_import(amounts):
        low, high = map(int, amounts.split(","))
        assert fee(low) == 0
        assert fee(high) == 16
    """
  expected = """
    The full suite catches 6 of 6 bugs, with 4 tests and 10 steps.
    The smaller suite catches the same, with 1 test and 3 steps.

    Keep (1):
      test_import[10, 11]  catches 6 bugs  dropping it loses #1 #2 #3 #4 #5 #6; pinned

    Redundant (3):
      test_small  is covered by test_import[10, 11]
      test_large  is covered by test_import[10, 11]
      test_both   catches the same bugs as test_import[10, 11]
    """
  expect report_on([("fee.py", fee), ("test_fee.py", tests)], pinning(["test_import[10, 11]"]))
    == expected
}

test "a name with odd characters is pinned as the report shows it" {
  tests = """
    import pytest
    from fee import fee
    @pytest.mark.parametrize("note", ["caf\\xe9\\n"])
    def test_row(note): assert fee(11) == 16
    globals()["test_\\t"] = lambda: 1 / (fee(10) == 0)
    """
  text = report_on([("fee.py", fee), ("test_fee.py", tests)], pinning([
    `test_row[caf\xe9\n]`,
    "test_\u{fffd}",
  ]))
  expect text.contains("Keep (2)") and text.count("; pinned") == 2
}

test "the names that match no test are refused before anything is run" {
  pins: List<Text> = ["test_small", "test_incidnet", "test_gone", "test_incidnet"]
  finished = run_on([("fee.py", fee), ("test_fee.py", incident_tests)], pinning(pins))
  expect finished.refusal() == "earn-keep: --pin: no test is named test_incidnet or test_gone"
  expect Runner.run never called
}

test "only a test's whole name, as the report shows it, can be pinned" {
  name = each("test_large", "TestFee", "test_fee", "test_fee.py::TestFee::test_large", "")
  finished = run_on([("fee.py", fee), ("test_fee.py", row_and_method_tests)], pinning([name]))
  expect finished.refusal() == "earn-keep: --pin: no test is named {name}"
}

test "a pinned test with no bug of its own is listed apart, and one without credit is as before" {
  tests = """
    import pytest
    from fee import fee
    def test_large(): assert fee(11) == 16
    def test_incident(): assert fee(11) == 16 and fee(20) == 25
    def test_both(): assert fee(11) == 16 and fee(10) == 0
    def test_name(): assert fee.__name__ == "fee"
    def test_wrong(): assert fee(10) == 15
    def test_needy(): fee(10) == 0 or pytest.exit("broken")
    """
  expected = """
    The full suite catches 6 of 6 bugs, with 6 tests and 9 steps.
    The smaller suite catches the same, with 1 test and 3 steps.

    Keep (1):
      test_both  catches 6 bugs  dropping it loses #3 #6

    Pinned, to keep beside the smaller suite (2):
      test_incident  catches 4 bugs
      test_name      catches 0 bugs

    Redundant (1):
      test_large  catches the same bugs as test_incident

    No credit, for failing on the original (2):
      test_wrong  AssertionError (test_fee.py, line 7)
      test_needy  needs pytest.exit, which isn't available
    """
  pins: List<Text> = ["test_incident", "test_name", "test_wrong", "test_needy"]
  expect report_on([("fee.py", fee), ("test_fee.py", tests)], pinning(pins)) == expected
}

test "a redundant test says if its code is a pinned test's, and names a kept one first" {
  tests = """
    import pytest
    from fee import fee
    @pytest.mark.parametrize("x", [0, 1, 11])
    def test_fee(x): assert x < 11 or fee(x) == 16
    @pytest.mark.parametrize("x", [0, 1])
    def test_idle(x): pass
    @pytest.mark.parametrize("x", [0, 1])
    def test_old(x): assert x == 0
    """
  expected = """
    Redundant (3):
      test_fee[1]   catches nothing; keep its code for test_fee[11]
      test_idle[0]  catches nothing; keep its code for test_idle[1]
      test_old[0]   catches nothing; keep its code for test_old[1]

    """
  expect report_on([("fee.py", fee), ("test_fee.py", tests)], pinning([
    "test_fee[0]", "test_idle[1]", "test_old[1]",
  ])).contains(expected)
}

test "a pinned test's catches count first, even when it isn't on the Keep list" {
  module = """
    def fee(n):
        return n * 2
    """
  tests = """
    from fee import fee

    def test_incident():
        assert isinstance(fee(0), int)

    def test_type():
        assert type(fee(4)) is int

    def test_double():
        assert fee(3) == 6
    """
  expected = """
    The full suite catches 2 of 2 bugs, with 3 tests and 6 steps.
    The smaller suite catches the same, with 1 test and 2 steps.

    Keep (1):
      test_double  catches 2 bugs  dropping it loses #2

    Pinned, to keep beside the smaller suite (1):
      test_incident  catches 1 bug

    Redundant (1):
      test_type  catches the same bugs as test_incident
    """
  expect report_on([("fee.py", module), ("test_fee.py", tests)], ["--pin", "test_incident"])
    == expected
}
