"""Limits memory, so that each test in a process has as much room as the first."""
import gc
import sys
from bisect import bisect_left
from mmap import MAP_PRIVATE, mmap
from resource import RLIM_INFINITY, RLIMIT_DATA, getrlimit, setrlimit


class Memory:
    """Sizes are in megabytes, unless their names say otherwise."""

    def __init__(self, allowed):
        self.allowed = allowed
        self.left_over = 0  # Earlier tests took this much, and it couldn't be freed.
        self.set_limit()
        self.first_room = self.room()
        gc.freeze()

    def reclaim(self):
        """Frees what it can, and raises the limit by the rest, such as what a cache still holds."""
        gc.collect()
        gc.freeze()  # Searching the library's objects each time would take longer than a test.
        if not fits(self.first_room) or fits(self.first_room + 2):  # This saves measuring it.
            self.left_over = max(self.left_over + self.first_room - self.room(), 0)
            self.set_limit()

    def is_cluttered(self):
        return self.left_over > self.allowed // 4

    def set_limit(self):
        _, most = getrlimit(RLIMIT_DATA)
        wanted = (self.allowed + self.left_over) << 20
        self.limit_bytes = min(wanted, sys.maxsize if most == RLIM_INFINITY else most)
        setrlimit(RLIMIT_DATA, (self.limit_bytes, most))

    def room(self):
        """The sandbox hides how much is in use, so this tries what more can be had."""
        return bisect_left(range(1, self.limit_bytes >> 20), True, key=lambda size: not fits(size))


def fits(megabytes):
    """The pages are never touched, so this is quick, and takes no real memory."""
    try:
        mmap(-1, megabytes << 20, MAP_PRIVATE).close()
    except OSError:
        return False
    return True
