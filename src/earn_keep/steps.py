"""Counts the steps that the given files take. A step is a call or a turn of a loop."""
import ast
import contextlib
import sys
import traceback

from .errors import places_in


class OutOfSteps(BaseException):
    __module__ = "stet_glue"  # This is runner.py's name, which the user sees if an import runs out.


class StepCounter:
    def __init__(self, limit):
        self.limit = limit
        self.steps = 0
        self.overrun = []  # This is what was running, innermost first, when the steps ran out.

    def step(self):
        self.steps += 1
        if self.steps > self.limit:
            self.overrun = self.overrun or places_in(traceback.walk_stack(sys._getframe()))
            raise OutOfSteps("the step limit was reached")
        return True

    def is_out_of_steps(self):
        return self.steps > self.limit

    def reset(self):
        self.steps, self.overrun = 0, []


@contextlib.contextmanager
def wider_limits():
    """These are syntax.py's. A version that only compiled there would fail every test here."""
    depth, digits = sys.getrecursionlimit(), sys.get_int_max_str_digits()
    sys.setrecursionlimit(5000)
    sys.set_int_max_str_digits(0)
    try:
        yield
    finally:
        sys.setrecursionlimit(depth)
        sys.set_int_max_str_digits(digits)


@wider_limits()
def compile_with_steps(source, filename, prepare):
    """Compiles a module so that each call and each turn of a loop begins with __step__().

    sys.settrace would be shorter, but Python turns it off once it raises, so a loop around a bare
    `except:` could go on forever.
    """
    tree = ast.parse(source, filename)
    prepare(tree)

    def step(place):
        call = ast.Call(ast.copy_location(ast.Name("__step__", ast.Load()), place), [], [])
        return ast.copy_location(call, place)

    for node in list(ast.walk(tree)):
        match node:
            case ast.For() | ast.AsyncFor() | ast.While():
                node.body.insert(0, ast.copy_location(ast.Expr(step(node)), node))
            case ast.FunctionDef() | ast.AsyncFunctionDef():
                at = 0 if ast.get_docstring(node) is None else 1
                node.body.insert(at, ast.copy_location(ast.Expr(step(node)), node))
            case ast.Lambda():
                node.body = ast.copy_location(ast.BoolOp(ast.And(), [step(node), node.body]), node)
            case ast.comprehension():
                node.ifs.insert(0, step(node.iter))
    return compile(tree, filename, "exec", dont_inherit=True, optimize=0)
