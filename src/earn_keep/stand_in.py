"""What a test gets by `import pytest`."""
import functools

from .approx import Approx
from .checks import fail, raises, skip
from .needs import need_attribute

SUPPORTED = {"approx": Approx, "fail": fail, "raises": raises, "skip": skip}


def fill(module):
    vars(module).update(SUPPORTED, __all__=list(SUPPORTED))
    module.__getattr__ = functools.partial(need_attribute, "pytest")
