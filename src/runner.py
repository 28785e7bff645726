"""The Python side of runner.stet. Its parts are in earn_keep/."""
import builtins
import contextvars
import importlib
import time
import traceback

from earn_keep.cases import module_clean_ups
from earn_keep.errors import describe, import_line, places_in
from earn_keep.importer import Importer
from earn_keep.listings import watch_listings
from earn_keep.memory import Memory
from earn_keep.needs import needed
from earn_keep.not_run import NotRun, Skipped, is_skip
from earn_keep.plans import Plan
from earn_keep.steps import OutOfSteps, StepCounter
from earn_keep.surroundings import Surroundings
from earn_keep.warning_filters import as_under_runner
from stet import Outcome, Test

BUILTINS = vars(builtins)
USUAL_BUILTINS = BUILTINS.copy()


class Session:
    """What the runs in one process share, and the reset that keeps them apart."""

    def __init__(self, modules, budget, prepare=lambda tree: None):
        self.counter = StepCounter(budget.steps)
        self.importer = Importer(modules, self.counter, prepare)
        self.surroundings = Surroundings()
        watch_listings()
        self.memory = Memory(budget.megabytes)
        self.has_run, self.reset_error = False, None

    def reset(self):
        """Comes before each run, and undoes all that it can of an earlier one."""
        if self.has_run:
            self.importer.forget_modules()
            self.counter.reset()
            self.memory.reclaim()  # This can run any __del__, so the rest has to come after it.

        self.has_run, self.reset_error = True, None
        try:
            needed.clear()
            self.importer.forget_modules()
            self.surroundings.reset()
            self.counter.reset()
        except BaseException as error:  # An earlier test may have replaced random.seed, say.
            self.reset_error = error  # That fails the next run, and isn't a crash of this process.

    def import_files(self, position):
        """Returns any conftest.py, and then the module at this position."""
        if self.reset_error is not None:
            raise self.reset_error
        return [importlib.import_module(name) for name in self.importer.names_for(position)]


class Attempt:
    """One run of a test, from its imports to its last tear-down."""

    def __init__(self, session, stops_at_trouble=False):
        self.session, self.counter = session, session.counter
        self.stops_at_trouble = stops_at_trouble
        self.plan = None
        self.troubles = []  # These are the things that went wrong, of which the first decides.

    def run(self, test):
        contextvars.Context().run(self.run_all, test)  # This resets decimal's rounding.
        if needed:
            return Outcome.unavailable(needed[0])
        return self.troubles[0] if self.troubles else Outcome.passed(self.steps)

    def run_all(self, test):
        if self.goes_well(self.load, test):
            with as_under_runner(is_unittest=self.plan.case is not None):
                self.run_layers(self.plan.outer, self.run_outer, self.run_counted)
        for clean_up in module_clean_ups():  # Even an import can register one.
            self.run_outer(clean_up)

    def load(self, test):
        self.plan = Plan(self.session.import_files(test.module), test)

    def run_counted(self):
        self.counter.steps = 0
        self.run_layers(self.plan.inner, self.run_inner, lambda: self.plan.run_test(self))
        self.steps = self.counter.steps

    def run_layers(self, layers, run_part, run_inside):
        """This calls no built-in function, since a set-up may have patched any of them."""
        entered = []
        for layer in layers:
            is_set_up = layer.set_up is None or run_part(layer.set_up)
            entered.append((layer, is_set_up))
            if not is_set_up:
                break
        else:
            run_inside()

        for layer, is_set_up in entered[::-1]:
            if is_set_up and layer.tear_down is not None:
                run_part(layer.tear_down)
            for clean_up in layer.clean_ups():
                run_part(clean_up)

    def run_outer(self, part):
        self.counter.steps = 0
        return self.goes_well(part)

    def run_inner(self, part, *arguments):
        if self.counter.is_out_of_steps():  # Only tear-downs are left, and they get a fresh limit.
            self.counter.steps = 0
        return self.goes_well(part, *arguments)

    def goes_well(self, part, *arguments):
        if self.stops_at_trouble and (self.troubles or needed):
            return False

        earlier = self.troubles.copy()
        try:
            part(*arguments)
        except BaseException as error:
            self.note(error)

        if self.counter.is_out_of_steps():  # The part may have caught OutOfSteps.
            self.note(OutOfSteps())
        return self.troubles == earlier

    def note(self, error):
        patched = BUILTINS.copy()  # The tear-down hasn't undone the test's patches yet.
        BUILTINS.update(USUAL_BUILTINS)
        try:
            self.troubles.append(self.outcome_of(error))
        finally:
            BUILTINS.update(patched)

    def outcome_of(self, error):
        positions, is_loading = self.session.importer.positions, self.plan is None
        if self.counter.is_out_of_steps():
            return Outcome.out_of_steps(import_line(self.counter.overrun, positions, is_loading))
        if isinstance(error, NotRun):
            return Outcome.not_run(error.args[0])
        reason = describe(error, positions)
        if is_skip(error):
            return Outcome.not_run(reason)
        places = places_in(traceback.walk_tb(error.__traceback__))[::-1]
        return Outcome.failed(reason, import_line(places, positions, is_loading))


def list_tests(modules, module, budget):
    from earn_keep.finding import find_tests  # At the top, these would slow down each process.
    from earn_keep.homes import watch_decorators

    session, tests, reason = Session(modules, budget, watch_decorators), [], None
    positions = session.importer.positions
    session.reset()
    try:
        tests = find_tests(session.import_files(module)[-1], module, positions)
    except BaseException as error:
        if isinstance(error, Skipped) and error.allow_module_level:
            tests = [Test(module=module, classes=[], name="(whole file)")]
        else:
            reason = describe(error, positions)

    if needed:
        raise ImportError(f"it needs {needed[0]}, which isn't available")
    if reason is not None:
        raise ImportError(reason)
    return tests


def run(modules, tests, budget, pause, stops_at_trouble):
    session = Session(modules, budget)
    now = time.monotonic  # A test may replace the module's clock.
    pause_at = now() + pause.after.total_seconds()
    outcomes, count = [], len(tests)
    for number, test in enumerate(tests, 1):
        session.reset()  # Only this shows how much memory can't be freed.
        if outcomes and (now() >= pause_at or pause.if_cluttered and session.memory.is_cluttered()):
            break
        outcomes.append(Attempt(session, stops_at_trouble and number == count).run(test))
    return outcomes


def run_twice(modules, test, second_source, budget):
    session = Session(modules, budget)
    session.reset()
    first = Attempt(session).run(test)
    session.reset()
    session.importer.replace_source(modules[0].name, second_source)
    return first, Attempt(session).run(test)
