"""The Python side of runner.stet."""
import ast
import contextlib
import contextvars
import importlib
import importlib.util
import io
import os
import random
import resource
import sys
import time
import traceback
import types

from stet import Outcome


class OutOfSteps(BaseException):
    pass


@contextlib.contextmanager
def wider_limits():
    """These are syntax.py's. A version that only compiled there would fail every test here."""
    depth, digits = sys.getrecursionlimit(), sys.get_int_max_str_digits()
    sys.setrecursionlimit(5000)
    sys.set_int_max_str_digits(0)
    try:
        yield
    finally:
        sys.setrecursionlimit(depth)
        sys.set_int_max_str_digits(digits)


@wider_limits()
def compile_with_steps(source, filename):
    """Compiles a module so that each call and each turn of a loop begins with __step__().

    sys.settrace would be shorter, but Python turns it off once it raises, so a loop around a bare
    `except:` could go on forever.
    """
    tree = ast.parse(source, filename)

    def step(place):
        call = ast.Call(ast.copy_location(ast.Name("__step__", ast.Load()), place), [], [])
        return ast.copy_location(call, place)

    for node in list(ast.walk(tree)):
        match node:
            case ast.For() | ast.AsyncFor() | ast.While():
                node.body.insert(0, ast.copy_location(ast.Expr(step(node)), node))
            case ast.FunctionDef() | ast.AsyncFunctionDef():
                at = 0 if ast.get_docstring(node) is None else 1
                node.body.insert(at, ast.copy_location(ast.Expr(step(node)), node))
            case ast.Lambda():
                node.body = ast.copy_location(ast.BoolOp(ast.And(), [step(node), node.body]), node)
            case ast.comprehension():
                node.ifs.insert(0, step(node.iter))
    return compile(tree, filename, "exec", dont_inherit=True, optimize=0)


class Session:
    """Imports the given modules from memory, and counts the steps that they take."""

    def __init__(self, modules, budget):
        self.modules = modules
        self.sources = dict(modules)
        self.compiled = {}
        self.step_limit = budget.steps
        self.steps = 0
        self.nowhere = os.open(os.devnull, os.O_WRONLY)
        self.environ, self.variables = os.environ, dict(os.environ)
        sys.meta_path.insert(0, self)

        _, most = resource.getrlimit(resource.RLIMIT_DATA)
        allowed = sys.maxsize if most == resource.RLIM_INFINITY else most
        resource.setrlimit(resource.RLIMIT_DATA, (min(budget.megabytes << 20, allowed), most))

    def find_spec(self, name, path, target=None):
        return importlib.util.spec_from_loader(name, self) if name in self.sources else None

    def create_module(self, spec):
        return None

    def exec_module(self, module):
        name = module.__spec__.name
        module.__file__ = f"{name}.py"
        module.__step__ = self.step
        if name not in self.compiled:
            self.compiled[name] = compile_with_steps(self.sources[name], module.__file__)

        # An import has a budget of its own, and isn't part of a test's cost unless it runs out.
        outside, self.steps = self.steps, 0
        try:
            exec(self.compiled[name], vars(module))
        finally:
            if self.steps <= self.step_limit:
                self.steps = outside

    def replace_source(self, name, source):
        self.sources[name] = source
        self.compiled.pop(name, None)

    def step(self):
        self.steps += 1
        if self.steps > self.step_limit:
            raise OutOfSteps("the step limit was reached")
        return True

    def drop_output(self):
        """Covers sys.__stdout__ and os.write too. An earlier test may have closed any of them."""
        sys.stdout = sys.stderr = None  # Dropping a test's own stream can close its descriptor.
        os.dup2(self.nowhere, 1)
        os.dup2(self.nowhere, 2)
        sys.stdout, sys.stderr = (io.open(n, "w", errors="ignore", closefd=False) for n in (1, 2))

    def restore_environment(self):
        os.environ = self.environ
        if os.environ != self.variables:
            os.environ.clear()
            os.environ.update(self.variables)

    def import_afresh(self, position):
        for name in self.sources:
            sys.modules.pop(name, None)
        self.drop_output()
        self.restore_environment()
        random.seed(0)
        self.steps = 0
        return importlib.import_module(self.modules[position].name)

    def describe(self, error):
        message = "".join(traceback.format_exception_only(error)).strip()
        for frame, line in reversed(list(traceback.walk_tb(error.__traceback__))):
            if frame.f_code.co_filename.removesuffix(".py") in self.sources:
                message += f" ({frame.f_code.co_filename}, line {line})"
                break
        return " ".join(message.split()).encode(errors="backslashreplace").decode()

    def call(self, test):
        """Runs the test, or returns why it can't be run."""
        function = getattr(self.import_afresh(test.module), test.name, None)
        if not callable(function):
            return "there is no such function"

        # These would seem to pass, without having run any of their checks.
        unrun = types.CoroutineType, types.GeneratorType, types.AsyncGeneratorType
        if isinstance(function, type) or isinstance(function(), unrun):
            return "only a plain function can be run as a test"
        return None

    def outcome(self, test):
        try:
            reason = contextvars.Context().run(self.call, test)  # This resets decimal's rounding.
            outcome = Outcome.passed(self.steps) if reason is None else Outcome.not_run(reason)
        except BaseException as error:
            reason = self.describe(error)
            outcome = Outcome.not_run(reason) if is_skip(error) else Outcome.failed(reason)

        # The test may have caught OutOfSteps.
        return Outcome.out_of_steps if self.steps > self.step_limit else outcome


def is_skip(error):
    """Importing unittest here would slow down each process, and only its users can skip."""
    return isinstance(error, getattr(sys.modules.get("unittest"), "SkipTest", ()))


def is_test(module, name, value):
    """Classes count, though they can't be run, so that the report shows they were left out."""
    home = sys.modules.get(getattr(value, "__module__", None), module)
    if home is not module and getattr(home, name, None) is value:  # It was imported.
        return False
    if isinstance(value, type):
        return any(base.__name__.startswith("Test") for base in value.__mro__)
    return name.startswith("test") and callable(value)


def list_tests(modules, module, budget):
    session = Session(modules, budget)
    try:
        loaded = session.import_afresh(module)
    except BaseException as error:
        raise ImportError(session.describe(error)) from None
    return [name for name, value in list(vars(loaded).items()) if is_test(loaded, name, value)]


def run(modules, tests, budget, pause_after):
    session = Session(modules, budget)
    now = time.monotonic  # A test may replace the module's clock.
    pause_at = now() + pause_after.total_seconds()
    outcomes = []
    for test in tests:
        outcomes.append(session.outcome(test))
        if now() >= pause_at:
            break
    return outcomes


def run_twice(modules, test, second_source, budget):
    session = Session(modules, budget)
    first = session.outcome(test)
    session.replace_source(modules[0].name, second_source)
    return first, session.outcome(test)
