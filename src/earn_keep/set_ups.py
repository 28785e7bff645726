"""Finds the set-ups and tear-downs that unittest and pytest know by their names."""
import functools
import types

from .arguments import takes_argument
from .cases import drain, is_case
from .fixtures import is_fixture
from .layers import Layer
from .not_run import call_plain


def module_layer(module):
    names = ["setUpModule", "setup_module"], ["tearDownModule", "teardown_module"]
    return layer_of(module, *names, module)


def class_layers(cls):
    if not is_case(cls):
        names = ["setup_class", "setUpClass"], ["teardown_class", "tearDownClass"]
        return [layer_of(cls, *names, cls)]

    own = layer_of(cls, ["setUpClass"], ["tearDownClass"], cls)
    own.clean_ups = lambda: drain(cls._class_cleanups)
    return [own, layer_of(cls, ["setup_class"], ["teardown_class"], cls)]


def function_layer(place, function):
    if isinstance(place, types.ModuleType):
        return layer_of(place, ["setup_function"], ["teardown_function"], function)
    if is_case(type(place)):  # It calls its own setUp, inside all the layers.
        return layer_of(place, ["setup_method"], ["teardown_method"], function)
    return layer_of(place, ["setup_method", "setUp"], ["teardown_method", "tearDown"], function)


def layer_of(owner, set_ups, tear_downs, argument):
    return Layer(hook(owner, set_ups, argument), hook(owner, tear_downs, argument))


def hook(owner, names, argument):
    """Returns a call of the first of these functions that the owner has, or else None."""
    for name in names:
        function = attribute(owner, name)
        if callable(function) and not is_fixture(function):
            arguments = [argument] if takes_argument(function) else []
            return functools.partial(call_plain, name, function, *arguments)
    return None


def attribute(owner, name):
    """A module's __getattr__ isn't asked, since it may make up any name."""
    is_module = isinstance(owner, types.ModuleType)
    return vars(owner).get(name) if is_module else getattr(owner, name, None)
