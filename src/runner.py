"""The Python side of runner.stet."""
import ast
import builtins
import contextlib
import contextvars
import importlib
import importlib.util
import io
import os
import random
import sys
import time
import traceback

from earn_keep.cases import module_clean_ups
from earn_keep.layers import NotRun, Skipped, is_skip
from earn_keep.listings import notice_listing
from earn_keep.memory import Memory
from earn_keep.needs import need, needed
from earn_keep.plans import Plan
from earn_keep.warning_filters import as_under_runner, show_every_kind
from stet import Line, Outcome, Test

BUILTINS = vars(builtins)
USUAL_BUILTINS = BUILTINS.copy()
CO_OPTIMIZED = 1  # This is inspect's, but importing that would slow down each process.


class OutOfSteps(BaseException):
    pass


@contextlib.contextmanager
def wider_limits():
    """These are syntax.py's. A version that only compiled there would fail every test here."""
    depth, digits = sys.getrecursionlimit(), sys.get_int_max_str_digits()
    sys.setrecursionlimit(5000)
    sys.set_int_max_str_digits(0)
    try:
        yield
    finally:
        sys.setrecursionlimit(depth)
        sys.set_int_max_str_digits(digits)


@wider_limits()
def compile_with_steps(source, filename, prepare):
    """Compiles a module so that each call and each turn of a loop begins with __step__().

    sys.settrace would be shorter, but Python turns it off once it raises, so a loop around a bare
    `except:` could go on forever.
    """
    tree = ast.parse(source, filename)
    prepare(tree)

    def step(place):
        call = ast.Call(ast.copy_location(ast.Name("__step__", ast.Load()), place), [], [])
        return ast.copy_location(call, place)

    for node in list(ast.walk(tree)):
        match node:
            case ast.For() | ast.AsyncFor() | ast.While():
                node.body.insert(0, ast.copy_location(ast.Expr(step(node)), node))
            case ast.FunctionDef() | ast.AsyncFunctionDef():
                at = 0 if ast.get_docstring(node) is None else 1
                node.body.insert(at, ast.copy_location(ast.Expr(step(node)), node))
            case ast.Lambda():
                node.body = ast.copy_location(ast.BoolOp(ast.And(), [step(node), node.body]), node)
            case ast.comprehension():
                node.ifs.insert(0, step(node.iter))
    return compile(tree, filename, "exec", dont_inherit=True, optimize=0)


def is_outside_functions(code):
    """Whether it's a module's own code, or that of a class or a comprehension in no function."""
    is_comprehension = code.co_name.startswith("<") and code.co_name != "<lambda>"
    is_function = code.co_flags & CO_OPTIMIZED and not is_comprehension
    return not is_function and "<locals>" not in code.co_qualname


def places_in(frames):
    return [(frame.f_code, line) for frame, line in frames]


class Session:
    """Imports the given modules from memory, and counts the steps that they take."""

    def __init__(self, modules, budget, prepare=lambda tree: None):
        self.modules = modules
        self.prepare = prepare  # This may change each module's syntax tree before it's compiled.
        self.sources = {module.name: module.source for module in modules}
        self.paths = {module.name: f"{module.folder}{module.name}.py" for module in modules}
        self.positions = {path: at for at, path in enumerate(self.paths.values())}
        self.compiled = {}
        self.step_limit = budget.steps
        self.steps = 0
        self.overrun = []  # This is what was running, innermost first, when the steps ran out.
        self.nowhere = os.open(os.devnull, os.O_WRONLY)
        self.environ, self.variables = os.environ, dict(os.environ)
        sys.meta_path.insert(0, self)
        sys.addaudithook(notice_listing)
        self.memory = Memory(budget.megabytes)

    def find_spec(self, name, path, target=None):
        if name in self.sources or name == "pytest":
            return importlib.util.spec_from_loader(name, self)
        if name == "_pytest":
            need(name)
        return None

    def create_module(self, spec):
        return None

    def exec_module(self, module):
        name = module.__spec__.name
        if name not in self.sources:
            from earn_keep import stand_in  # At the top, this would slow down each process.

            return stand_in.fill(module)

        module.__file__ = self.paths[name]
        module.__step__ = self.step
        if name not in self.compiled:
            source = self.sources[name]
            self.compiled[name] = compile_with_steps(source, module.__file__, self.prepare)

        # An import has a budget of its own, and isn't part of a test's cost unless it runs out.
        outside, self.steps = self.steps, 0
        try:
            exec(self.compiled[name], vars(module))
        finally:
            if not self.is_out_of_steps():
                self.steps = outside

    def replace_source(self, name, source):
        self.sources[name] = source
        self.compiled.pop(name, None)

    def step(self):
        self.steps += 1
        if self.steps > self.step_limit:
            self.overrun = self.overrun or places_in(traceback.walk_stack(sys._getframe()))
            raise OutOfSteps("the step limit was reached")
        return True

    def is_out_of_steps(self):
        return self.steps > self.step_limit

    def drop_output(self):
        """Covers sys.__stdout__ and os.write too. An earlier test may have closed any of them."""
        sys.stdout = sys.stderr = None  # Dropping a test's own stream can close its descriptor.
        os.dup2(self.nowhere, 1)
        os.dup2(self.nowhere, 2)
        sys.stdout, sys.stderr = (io.open(n, "w", errors="ignore", closefd=False) for n in (1, 2))

    def restore_environment(self):
        os.environ = self.environ
        if os.environ != self.variables:
            os.environ.clear()
            os.environ.update(self.variables)

    def forget_modules(self):
        for name in [*self.sources, "pytest"]:
            sys.modules.pop(name, None)

    def clear_away(self):
        """Comes between runs, so that one isn't charged for what the last has finished with."""
        self.forget_modules()
        self.steps = 0  # Freeing an object can run its __del__.
        self.memory.reclaim()

    def import_afresh(self, position):
        """Returns any conftest.py, and then the module at this position."""
        needed.clear()
        self.forget_modules()
        self.drop_output()
        self.restore_environment()
        show_every_kind()
        random.seed(0)
        self.steps, self.overrun = 0, []
        name = self.modules[position].name
        names = ["conftest", name] if "conftest" in self.sources and name != "conftest" else [name]
        return [importlib.import_module(name) for name in names]

    def describe(self, error):
        message = "".join(traceback.format_exception_only(error)).strip()
        for frame, line in reversed(list(traceback.walk_tb(error.__traceback__))):
            if (at := self.positions.get(frame.f_code.co_filename)) is not None:
                message += f" ({self.modules[at].name}.py, line {line})"
                break
        return " ".join(message.split()).encode(errors="backslashreplace").decode()

    def import_line(self, places, is_loading):
        """Returns the first of these places that's in a given file and outside any function.

        Returns None unless a file was being imported, since a generator's code may run later. One
        that gives a test its rows runs while the test is loading, and that counts as its import.
        """
        own = [(code, line) for code, line in places if code.co_filename in self.positions]
        if is_loading or any(code.co_name == "<module>" for code, _ in own):
            for code, line in own:
                if line is not None and is_outside_functions(code):
                    return Line(module=self.positions[code.co_filename], number=line)
        return None


class Attempt:
    """One run of a test, from its imports to its last tear-down."""

    def __init__(self, session, stops_at_trouble=False):
        self.session = session
        self.stops_at_trouble = stops_at_trouble
        self.plan = None
        self.troubles = []  # These are the things that went wrong, of which the first decides.

    def run(self, test):
        contextvars.Context().run(self.run_all, test)  # This resets decimal's rounding.
        if needed:
            return Outcome.unavailable(needed[0])
        return self.troubles[0] if self.troubles else Outcome.passed(self.steps)

    def run_all(self, test):
        if self.goes_well(self.load, test):
            with as_under_runner(is_unittest=self.plan.case is not None):
                self.run_layers(self.plan.outer, self.run_outer, self.run_counted)
        for clean_up in module_clean_ups():  # Even an import can register one.
            self.run_outer(clean_up)

    def load(self, test):
        self.plan = Plan(self.session.import_afresh(test.module), test)

    def run_counted(self):
        self.session.steps = 0
        self.run_layers(self.plan.inner, self.run_inner, lambda: self.plan.run_test(self))
        self.steps = self.session.steps

    def run_layers(self, layers, run_part, run_inside):
        """This calls no built-in function, since a set-up may have patched any of them."""
        entered = []
        for layer in layers:
            is_set_up = layer.set_up is None or run_part(layer.set_up)
            entered.append((layer, is_set_up))
            if not is_set_up:
                break
        else:
            run_inside()

        for layer, is_set_up in entered[::-1]:
            if is_set_up and layer.tear_down is not None:
                run_part(layer.tear_down)
            for clean_up in layer.clean_ups():
                run_part(clean_up)

    def run_outer(self, part):
        self.session.steps = 0
        return self.goes_well(part)

    def run_inner(self, part, *arguments):
        if self.session.is_out_of_steps():  # Only tear-downs are left, and they get a fresh limit.
            self.session.steps = 0
        return self.goes_well(part, *arguments)

    def goes_well(self, part, *arguments):
        if self.stops_at_trouble and (self.troubles or needed):
            return False

        earlier = self.troubles.copy()
        try:
            part(*arguments)
        except BaseException as error:
            self.note(error)

        if self.session.is_out_of_steps():  # The part may have caught OutOfSteps.
            self.note(OutOfSteps())
        return self.troubles == earlier

    def note(self, error):
        patched = BUILTINS.copy()  # The tear-down hasn't undone the test's patches yet.
        BUILTINS.update(USUAL_BUILTINS)
        try:
            self.troubles.append(self.outcome_of(error))
        finally:
            BUILTINS.update(patched)

    def outcome_of(self, error):
        is_loading = self.plan is None
        if self.session.is_out_of_steps():
            line = self.session.import_line(self.session.overrun, is_loading)
            return Outcome.out_of_steps(line)
        if isinstance(error, NotRun):
            return Outcome.not_run(error.args[0])
        reason = self.session.describe(error)
        if is_skip(error):
            return Outcome.not_run(reason)
        places = places_in(traceback.walk_tb(error.__traceback__))[::-1]
        line = self.session.import_line(places, is_loading)
        return Outcome.failed(reason, line)


def list_tests(modules, module, budget):
    from earn_keep.finding import find_tests  # At the top, these would slow down each process.
    from earn_keep.origins import watch_decorators

    session, tests, reason = Session(modules, budget, watch_decorators), [], None
    try:
        tests = find_tests(session.import_afresh(module)[-1], module, session.positions)
    except BaseException as error:
        if isinstance(error, Skipped) and error.allow_module_level:
            tests = [Test(module=module, classes=[], name="(whole file)")]
        else:
            reason = session.describe(error)

    if needed:
        raise ImportError(f"it needs {needed[0]}, which isn't available")
    if reason is not None:
        raise ImportError(reason)
    return tests


def run(modules, tests, budget, pause, stops_at_trouble):
    session = Session(modules, budget)
    now = time.monotonic  # A test may replace the module's clock.
    pause_at = now() + pause.after.total_seconds()
    outcomes, count = [], len(tests)
    for number, test in enumerate(tests, 1):
        outcomes.append(Attempt(session, stops_at_trouble and number == count).run(test))
        if number < count:
            session.clear_away()
        if now() >= pause_at or (pause.if_cluttered and session.memory.is_cluttered()):
            break
    return outcomes


def run_twice(modules, test, second_source, budget):
    session = Session(modules, budget)
    first = Attempt(session).run(test)
    session.clear_away()
    session.replace_source(modules[0].name, second_source)
    return first, Attempt(session).run(test)
