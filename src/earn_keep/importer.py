"""Imports the given files from memory, and a stand-in for pytest."""
import importlib.util
import sys

from .needs import need
from .steps import compile_with_steps


class Importer:
    """Python calls find_spec, create_module and exec_module, once this is on sys.meta_path."""

    def __init__(self, modules, counter, prepare):
        self.names = [module.name for module in modules]
        self.counter = counter
        self.prepare = prepare  # This may change each module's syntax tree before it's compiled.
        self.sources = {module.name: module.source for module in modules}
        self.paths = {module.name: f"{module.folder}{module.name}.py" for module in modules}
        self.positions = {path: at for at, path in enumerate(self.paths.values())}
        self.compiled = {}
        sys.meta_path.insert(0, self)

    def find_spec(self, name, path, target=None):
        if name in self.sources or name == "pytest":
            return importlib.util.spec_from_loader(name, self)
        if name == "_pytest":
            need(name)
        return None

    def create_module(self, spec):
        return None

    def exec_module(self, module):
        name = module.__spec__.name
        if name not in self.sources:
            from . import stand_in  # At the top, this would slow down each process.

            return stand_in.fill(module)

        module.__file__ = self.paths[name]
        module.__step__ = self.counter.step
        if name not in self.compiled:
            source = self.sources[name]
            self.compiled[name] = compile_with_steps(source, module.__file__, self.prepare)

        # An import has a budget of its own, and isn't part of a test's cost unless it runs out.
        outside, self.counter.steps = self.counter.steps, 0
        try:
            exec(self.compiled[name], vars(module))
        finally:
            if not self.counter.is_out_of_steps():
                self.counter.steps = outside

    def replace_source(self, name, source):
        self.sources[name] = source
        self.compiled.pop(name, None)

    def forget_modules(self):
        for name in [*self.sources, "pytest"]:
            sys.modules.pop(name, None)

    def names_for(self, position):
        """Returns what a file's tests need imported: any conftest.py, and then the file itself."""
        name = self.names[position]
        return ["conftest", name] if "conftest" in self.sources and name != "conftest" else [name]
