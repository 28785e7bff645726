"""Lets tests see warnings as they do under unittest and pytest."""
import contextlib
import warnings


def show_every_kind():
    """Python's own filters hide several kinds, and an earlier run may have added more."""
    warnings.resetwarnings()
    warnings.simplefilter("default")


@contextlib.contextmanager
def as_under_runner(is_unittest):
    """Both runners set their filters after the imports, so those of an import don't apply."""
    show_every_kind()
    if is_unittest:
        yield
        return

    with warnings.catch_warnings(module=warnings):  # The user may have a module of that name.
        warnings.simplefilter("always", DeprecationWarning)
        warnings.simplefilter("always", PendingDeprecationWarning)
        warnings.showwarning = lambda *_, **__: None  # pytest keeps them off standard error.
        yield
