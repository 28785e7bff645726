"""Runs the methods of a unittest.TestCase. Importing unittest here would slow down each process."""
import contextlib
import functools
import sys

from .not_run import NotRun, call_plain, is_skip, not_plain


def is_case(cls):
    return issubclass(cls, getattr(sys.modules.get("unittest"), "TestCase", ()))


def module_clean_ups():
    return drain(getattr(sys.modules.get("unittest.case"), "_module_cleanups", []))


def drain(clean_ups):
    """Yields unittest's clean-ups one at a time, so that each is a part of its own."""
    while clean_ups:
        function, arguments, named = clean_ups.pop()
        yield functools.partial(call_plain, "a clean-up", function, *arguments, **named)


def refuse_async_hooks(case):
    usual = getattr(sys.modules.get("unittest.async_case"), "IsolatedAsyncioTestCase", ())
    if isinstance(case, usual):
        for name in ["asyncSetUp", "asyncTearDown"]:
            if getattr(type(case), name) is not getattr(usual, name):
                raise not_plain(name)


def run_case(case, attempt, call_test):
    """The case runs itself, since it may override `run`, but the attempt calls each part."""
    unittest = sys.modules["unittest"]
    parts_run = []

    def run_part(role, function, /, *arguments, **named):
        parts_run.append(role)
        part = functools.partial(call_plain, role, function, *arguments, **named)
        if not attempt.run_inner(part):
            raise unittest.SkipTest  # The attempt has the reason, and unittest only has to stop.

    @contextlib.contextmanager
    def subtest(msg=None, **parameters):
        try:
            yield
        except BaseException as error:
            if not is_skip(error):
                attempt.note(error)
                if attempt.stops_at_trouble:
                    raise

    case._callSetUp = lambda: run_part("setUp", case.setUp)
    case._callTestMethod = functools.partial(run_part, "a test", call_test)
    case._callTearDown = lambda: run_part("tearDown", case.tearDown)
    case._callCleanup = functools.partial(run_part, "a clean-up")
    case.subTest = subtest

    result = unittest.TestResult()
    case(result)
    if not result.wasSuccessful():
        raise AssertionError("unittest says that it failed")
    if "a test" not in parts_run:
        raise NotRun("its class didn't run it")
