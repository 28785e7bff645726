"""What a test gets by `import pytest`."""
import functools

from .approx import Approx
from .checks import fail, raises, skip
from .fixtures import fixture
from .marks import Marks
from .needs import need_attribute
from .rows import Param

SUPPORTED = dict(approx=Approx, fail=fail, fixture=fixture, param=Param, raises=raises, skip=skip)


def fill(module):
    vars(module).update(SUPPORTED, mark=Marks(), __all__=[*SUPPORTED, "mark"])
    module.__getattr__ = functools.partial(need_attribute, "pytest")
