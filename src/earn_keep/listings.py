"""Makes a need of each folder listing that the sandbox refuses, since glob and others swallow that.

This calls nothing that a test may have patched.
"""
from importlib import _bootstrap_external as module_search
from os import O_ACCMODE, O_DIRECTORY, O_RDONLY, close
from os import open as open_descriptor
from sys import _getframe, addaudithook

from .needs import need


def watch_listings():
    """This lasts for the rest of the process."""
    addaudithook(notice_listing)


def notice_listing(event, arguments):
    """This is an audit hook, so Python calls it before each listing, by whatever name it's made."""
    if event == "open":  # os.fwalk and others open a folder in order to list it.
        path, mode, flags = arguments
        if mode is not None or flags & O_ACCMODE != O_RDONLY:
            return
    elif event == "os.listdir" or event == "os.scandir":
        (path,) = arguments
    else:
        return

    caller = _getframe().f_back
    is_exempt = caller and (
        caller.f_globals is module_search.__dict__ or caller.f_code is is_refused.__code__
    )
    if not is_exempt and is_refused(path):
        need("a folder listing")


def is_refused(path):
    try:
        # "" is the folder of a __file__ that's in the working folder.
        close(open_descriptor("." if path in (None, "", b"") else path, O_RDONLY | O_DIRECTORY))
    except PermissionError:
        return True
    except (OSError, TypeError):  # It isn't a folder, or it's the descriptor of one that's open.
        pass
    return False
