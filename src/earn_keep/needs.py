"""Records what the current run has needed in vain, so that swallowing the error doesn't hide it."""
needed = []


class Unavailable(BaseException):
    pass


def need(name):
    needed.append(name)
    raise Unavailable(name)


def need_attribute(owner, name):
    """Python and its library probe any object for names such as __path__ and __wrapped__."""
    if name.startswith("_") and name != "__version__":
        raise AttributeError(name)
    need(f"{owner}.{name}")
