"""The Python side of runner.stet."""
import builtins
import contextvars
import importlib
import importlib.util
import io
import os
import random
import sys
import time
import traceback

from earn_keep.cases import module_clean_ups
from earn_keep.errors import describe, import_line, places_in
from earn_keep.layers import NotRun, Skipped, is_skip
from earn_keep.listings import notice_listing
from earn_keep.memory import Memory
from earn_keep.needs import need, needed
from earn_keep.plans import Plan
from earn_keep.steps import OutOfSteps, StepCounter, compile_with_steps
from earn_keep.warning_filters import as_under_runner, show_every_kind
from stet import Outcome, Test

BUILTINS = vars(builtins)
USUAL_BUILTINS = BUILTINS.copy()


class Session:
    """Imports the given modules from memory, and counts the steps that they take."""

    def __init__(self, modules, budget, prepare=lambda tree: None):
        self.modules = modules
        self.prepare = prepare  # This may change each module's syntax tree before it's compiled.
        self.sources = {module.name: module.source for module in modules}
        self.paths = {module.name: f"{module.folder}{module.name}.py" for module in modules}
        self.positions = {path: at for at, path in enumerate(self.paths.values())}
        self.compiled = {}
        self.counter = StepCounter(budget.steps)
        self.nowhere = os.open(os.devnull, os.O_WRONLY)
        self.environ, self.variables = os.environ, dict(os.environ)
        sys.meta_path.insert(0, self)
        sys.addaudithook(notice_listing)
        self.memory = Memory(budget.megabytes)

    def find_spec(self, name, path, target=None):
        if name in self.sources or name == "pytest":
            return importlib.util.spec_from_loader(name, self)
        if name == "_pytest":
            need(name)
        return None

    def create_module(self, spec):
        return None

    def exec_module(self, module):
        name = module.__spec__.name
        if name not in self.sources:
            from earn_keep import stand_in  # At the top, this would slow down each process.

            return stand_in.fill(module)

        module.__file__ = self.paths[name]
        module.__step__ = self.counter.step
        if name not in self.compiled:
            source = self.sources[name]
            self.compiled[name] = compile_with_steps(source, module.__file__, self.prepare)

        # An import has a budget of its own, and isn't part of a test's cost unless it runs out.
        outside, self.counter.steps = self.counter.steps, 0
        try:
            exec(self.compiled[name], vars(module))
        finally:
            if not self.counter.is_out_of_steps():
                self.counter.steps = outside

    def replace_source(self, name, source):
        self.sources[name] = source
        self.compiled.pop(name, None)

    def drop_output(self):
        """Covers sys.__stdout__ and os.write too. An earlier test may have closed any of them."""
        sys.stdout = sys.stderr = None  # Dropping a test's own stream can close its descriptor.
        os.dup2(self.nowhere, 1)
        os.dup2(self.nowhere, 2)
        sys.stdout, sys.stderr = (io.open(n, "w", errors="ignore", closefd=False) for n in (1, 2))

    def restore_environment(self):
        os.environ = self.environ
        if os.environ != self.variables:
            os.environ.clear()
            os.environ.update(self.variables)

    def forget_modules(self):
        for name in [*self.sources, "pytest"]:
            sys.modules.pop(name, None)

    def clear_away(self):
        """Comes between runs, so that one isn't charged for what the last has finished with."""
        self.forget_modules()
        self.counter.reset()  # Freeing an object can run its __del__.
        self.memory.reclaim()

    def import_afresh(self, position):
        """Returns any conftest.py, and then the module at this position."""
        needed.clear()
        self.forget_modules()
        self.drop_output()
        self.restore_environment()
        show_every_kind()
        random.seed(0)
        self.counter.reset()
        name = self.modules[position].name
        names = ["conftest", name] if "conftest" in self.sources and name != "conftest" else [name]
        return [importlib.import_module(name) for name in names]


class Attempt:
    """One run of a test, from its imports to its last tear-down."""

    def __init__(self, session, stops_at_trouble=False):
        self.session, self.counter = session, session.counter
        self.stops_at_trouble = stops_at_trouble
        self.plan = None
        self.troubles = []  # These are the things that went wrong, of which the first decides.

    def run(self, test):
        contextvars.Context().run(self.run_all, test)  # This resets decimal's rounding.
        if needed:
            return Outcome.unavailable(needed[0])
        return self.troubles[0] if self.troubles else Outcome.passed(self.steps)

    def run_all(self, test):
        if self.goes_well(self.load, test):
            with as_under_runner(is_unittest=self.plan.case is not None):
                self.run_layers(self.plan.outer, self.run_outer, self.run_counted)
        for clean_up in module_clean_ups():  # Even an import can register one.
            self.run_outer(clean_up)

    def load(self, test):
        self.plan = Plan(self.session.import_afresh(test.module), test)

    def run_counted(self):
        self.counter.steps = 0
        self.run_layers(self.plan.inner, self.run_inner, lambda: self.plan.run_test(self))
        self.steps = self.counter.steps

    def run_layers(self, layers, run_part, run_inside):
        """This calls no built-in function, since a set-up may have patched any of them."""
        entered = []
        for layer in layers:
            is_set_up = layer.set_up is None or run_part(layer.set_up)
            entered.append((layer, is_set_up))
            if not is_set_up:
                break
        else:
            run_inside()

        for layer, is_set_up in entered[::-1]:
            if is_set_up and layer.tear_down is not None:
                run_part(layer.tear_down)
            for clean_up in layer.clean_ups():
                run_part(clean_up)

    def run_outer(self, part):
        self.counter.steps = 0
        return self.goes_well(part)

    def run_inner(self, part, *arguments):
        if self.counter.is_out_of_steps():  # Only tear-downs are left, and they get a fresh limit.
            self.counter.steps = 0
        return self.goes_well(part, *arguments)

    def goes_well(self, part, *arguments):
        if self.stops_at_trouble and (self.troubles or needed):
            return False

        earlier = self.troubles.copy()
        try:
            part(*arguments)
        except BaseException as error:
            self.note(error)

        if self.counter.is_out_of_steps():  # The part may have caught OutOfSteps.
            self.note(OutOfSteps())
        return self.troubles == earlier

    def note(self, error):
        patched = BUILTINS.copy()  # The tear-down hasn't undone the test's patches yet.
        BUILTINS.update(USUAL_BUILTINS)
        try:
            self.troubles.append(self.outcome_of(error))
        finally:
            BUILTINS.update(patched)

    def outcome_of(self, error):
        positions, is_loading = self.session.positions, self.plan is None
        if self.counter.is_out_of_steps():
            return Outcome.out_of_steps(import_line(self.counter.overrun, positions, is_loading))
        if isinstance(error, NotRun):
            return Outcome.not_run(error.args[0])
        reason = describe(error, positions)
        if is_skip(error):
            return Outcome.not_run(reason)
        places = places_in(traceback.walk_tb(error.__traceback__))[::-1]
        return Outcome.failed(reason, import_line(places, positions, is_loading))


def list_tests(modules, module, budget):
    from earn_keep.finding import find_tests  # At the top, these would slow down each process.
    from earn_keep.origins import watch_decorators

    session, tests, reason = Session(modules, budget, watch_decorators), [], None
    try:
        tests = find_tests(session.import_afresh(module)[-1], module, session.positions)
    except BaseException as error:
        if isinstance(error, Skipped) and error.allow_module_level:
            tests = [Test(module=module, classes=[], name="(whole file)")]
        else:
            reason = describe(error, session.positions)

    if needed:
        raise ImportError(f"it needs {needed[0]}, which isn't available")
    if reason is not None:
        raise ImportError(reason)
    return tests


def run(modules, tests, budget, pause, stops_at_trouble):
    session = Session(modules, budget)
    now = time.monotonic  # A test may replace the module's clock.
    pause_at = now() + pause.after.total_seconds()
    outcomes, count = [], len(tests)
    for number, test in enumerate(tests, 1):
        outcomes.append(Attempt(session, stops_at_trouble and number == count).run(test))
        if number < count:
            session.clear_away()
        if now() >= pause_at or (pause.if_cluttered and session.memory.is_cluttered()):
            break
    return outcomes


def run_twice(modules, test, second_source, budget):
    session = Session(modules, budget)
    first = Attempt(session).run(test)
    session.clear_away()
    session.replace_source(modules[0].name, second_source)
    return first, Attempt(session).run(test)
