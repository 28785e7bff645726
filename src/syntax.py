"""The Python side of syntax.stet."""
import ast
import copy
import importlib.util
import itertools
import sys
import warnings

from stet import Edit

warnings.simplefilter("ignore")  # The compiler would repeat its warnings for each altered version.
sys.setrecursionlimit(5000)  # ast.unparse takes several frames for each term of a long sum.
sys.set_int_max_str_digits(0)

# An ordering is both moved across its boundary and reversed.
COMPARISONS = {
    ast.Lt: [ast.LtE, ast.GtE],
    ast.LtE: [ast.Lt, ast.Gt],
    ast.Gt: [ast.GtE, ast.LtE],
    ast.GtE: [ast.Gt, ast.Lt],
    ast.Eq: [ast.NotEq],
    ast.NotEq: [ast.Eq],
    ast.Is: [ast.IsNot],
    ast.IsNot: [ast.Is],
    ast.In: [ast.NotIn],
    ast.NotIn: [ast.In],
}

OPERATORS = {
    ast.Add: ast.Sub,
    ast.Sub: ast.Add,
    ast.Mult: ast.Div,
    ast.Div: ast.Mult,
    ast.FloorDiv: ast.Div,
    ast.Mod: ast.FloorDiv,
    ast.Pow: ast.Mult,
    ast.LShift: ast.RShift,
    ast.RShift: ast.LShift,
    ast.BitAnd: ast.BitOr,
    ast.BitOr: ast.BitAnd,
    ast.BitXor: ast.BitOr,
    ast.And: ast.Or,
    ast.Or: ast.And,
}

FUNCTIONS = {"min": "max", "max": "min", "any": "all", "all": "any"}


def decode(file):
    return importlib.util.decode_source(file)


def changed(node, **fields):
    result = copy.copy(node)
    vars(result).update(fields)
    return result


def alterations(node):
    """Yields pairs of a node and a wrong version of it."""
    match node:
        case ast.Compare(ops=ops):
            for at, op in enumerate(ops):
                for other in COMPARISONS[type(op)]:
                    yield node, changed(node, ops=[*ops[:at], other(), *ops[at + 1 :]])
        case ast.BinOp(op=op) | ast.AugAssign(op=op) | ast.BoolOp(op=op) if type(op) in OPERATORS:
            yield node, changed(node, op=OPERATORS[type(op)]())
        case ast.UnaryOp(op=ast.Not() | ast.USub() | ast.Invert()):
            yield node, node.operand
        case ast.Constant(value=bool(value)) | ast.MatchSingleton(value=bool(value)):
            yield node, changed(node, value=not value)
        case ast.Constant(value=int(value) | float(value)):
            # Adding 1 doesn't change a very large float.
            yield node, changed(node, value=value + 1 if value + 1 != value else 0.0)
        case ast.Call(func=ast.Name(id=name)) if name in FUNCTIONS:
            yield node.func, changed(node.func, id=FUNCTIONS[name])
        case ast.Break():
            yield node, ast.Continue()
        case ast.Continue():
            yield node, ast.Break()


def parts_to_alter(node):
    match node:
        case ast.JoinedStr():  # Python 3.11 misplaces the nodes inside an f-string.
            return []
        case ast.If(
            test=ast.Compare(ast.Name("__name__"), [ast.Eq()], [ast.Constant("__main__")])
        ):
            return node.orelse
    hints = getattr(node, "annotation", None), getattr(node, "returns", None)
    return [child for child in ast.iter_child_nodes(node) if child not in hints]


def nodes_to_alter(tree):
    pending = [tree]
    while pending:
        node = pending.pop()
        yield node
        pending.extend(reversed(parts_to_alter(node)))


def fitted(text, preceding, following):
    """Keeps new text from running into the bytes beside it, as in `if(a)>b` or `0xf.real`."""
    left = " " if preceding.isalpha() else ""
    right = " " if following.isalpha() or following == b"." else ""
    return left + text + right


def edits(source):
    encoded = source.encode()
    lines = encoded.split(b"\n")
    line_starts = list(itertools.accumulate((len(line) + 1 for line in lines), initial=0))

    def edit(node, wrong):
        after = ast.unparse(wrong)
        start = line_starts[node.lineno - 1] + node.col_offset
        end = line_starts[node.end_lineno - 1] + node.end_col_offset
        # The new operator may bind less tightly than the old one did. A lone number has none, and
        # can't have brackets as a pattern's key.
        is_operation = isinstance(node, (ast.BinOp, ast.BoolOp, ast.UnaryOp))
        text = f"({after})" if is_operation and not isinstance(wrong, ast.Constant) else after
        return Edit(
            start=start,
            end=end,
            replacement=fitted(text, encoded[start - 1 : start], encoded[end : end + 1]),
            line=node.lineno,
            column=len(lines[node.lineno - 1][: node.col_offset].decode()) + 1,
            before=ast.unparse(node),
            after=after,
        )

    nodes = nodes_to_alter(ast.parse(source))
    found = [edit(*pair) for node in nodes for pair in alterations(node)]
    return sorted(found, key=lambda edit: edit.start)


def outline(source):
    compile(source, "the module", "exec", dont_inherit=True)
    labels = []
    pending = [ast.parse(source, "the module")]
    while pending:
        node = pending.pop()
        if isinstance(node, ast.UnaryOp):  # This is one label, so that removing it is one change.
            labels.append(type(node.op).__name__)
            pending.append(node.operand)
        elif isinstance(node, ast.AST):
            labels.append(type(node).__name__)
            pending.extend(getattr(node, field) for field in reversed(node._fields))
        elif isinstance(node, list):
            labels.append(f"[{len(node)}]")
            pending.extend(reversed(node))
        else:
            labels.append(ascii(node))
    return labels
