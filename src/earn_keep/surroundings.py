"""The parts of the process that each run finds as new, whatever an earlier one did to them."""
import io
import os
import random
import sys

from .warning_filters import show_every_kind


class Surroundings:
    def __init__(self):
        self.nowhere = os.open(os.devnull, os.O_WRONLY)
        self.environ, self.variables = os.environ, dict(os.environ)

    def reset(self):
        self.drop_output()
        self.restore_environment()
        show_every_kind()
        random.seed(0)

    def drop_output(self):
        """Covers sys.__stdout__ and os.write too. An earlier test may have closed any of them."""
        sys.stdout = sys.stderr = None  # Dropping a test's own stream can close its descriptor.
        os.dup2(self.nowhere, 1)
        os.dup2(self.nowhere, 2)
        sys.stdout, sys.stderr = (io.open(n, "w", errors="ignore", closefd=False) for n in (1, 2))

    def restore_environment(self):
        os.environ = self.environ
        if os.environ != self.variables:
            os.environ.clear()
            os.environ.update(self.variables)
