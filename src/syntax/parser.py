"""The Python side of parser.stet. It parses and flattens, and leaves every judgment to Stet."""
import ast
import io
import tokenize
import warnings

from stet import Answer, Parsed, RawNode, Rejection

# A warning about a script, such as for a bad escape, is no business of this program's.
warnings.simplefilter("ignore")

OPERATORS = (ast.operator, ast.unaryop, ast.boolop, ast.cmpop, ast.expr_context)


class Missing(ast.AST):
    """Holds the place of a None in a list, as for a keyword-only parameter with no default."""

    _fields = ()


def printable(text):
    """Escapes lone surrogates, which can't cross to Stet."""
    return text.encode("utf-8", "backslashreplace").decode()


def constant_words(value):
    if value is None or isinstance(value, bool):
        return [str(value)]
    if isinstance(value, int) and value.bit_length() < 64:
        return ["int", str(value)]
    if isinstance(value, str):
        return ["str", value.encode("unicode_escape").decode()]
    if isinstance(value, int):
        return ["other", hex(value)]  # Python refuses to write a huge number in decimal.
    return ["other", ascii(value)]


def split(node):
    """Returns a node's words, and its children with the field of each."""
    if isinstance(node, (ast.Constant, ast.MatchSingleton)):
        return constant_words(node.value), []

    if isinstance(node, ast.ImportFrom):
        return ["." * node.level + (node.module or "")], [("names", alias) for alias in node.names]

    words, children = [], []
    for field, value in ast.iter_fields(node):
        if isinstance(value, list):
            items = [Missing() if item is None else item for item in value]
        else:
            items = [value]
        for item in items:
            if isinstance(item, str):
                words.append(item)
            elif isinstance(item, OPERATORS):
                words.append(type(item).__name__)
            elif isinstance(item, ast.AST):
                children.append((field, item))
    return words, children


def flatten(module, line_count):
    nodes, pending = [], [("", module, 0, 1, max(line_count, 1))]
    while pending:
        field, node, depth, line, last_line = pending.pop()
        line = getattr(node, "lineno", line)
        last_line = getattr(node, "end_lineno", last_line)
        words, children = split(node)
        nodes.append(RawNode(type(node).__name__, field, depth, line, last_line, words))
        pending.extend((name, child, depth + 1, line, last_line) for name, child in reversed(children))
    return nodes


def source_lines(source):
    """Splits where Python does, so that the tree's line numbers match."""
    source = source.replace(b"\r\n", b"\n").replace(b"\r", b"\n")
    encoding, _ = tokenize.detect_encoding(io.BytesIO(source).readline)
    return printable(source.decode(encoding, "replace")).removesuffix("\n").split("\n")


def parse(source):
    try:
        module = ast.parse(source)
        lines = source_lines(source)
    except SyntaxError as error:
        return Answer.rejected(Rejection(max(error.lineno or 0, 0), printable(str(error.msg))))
    except ValueError as error:
        return Answer.rejected(Rejection(0, printable(str(error))))
    except (RecursionError, MemoryError):
        return Answer.rejected(Rejection(0, "it's too deeply nested or too large"))
    return Answer.parsed(Parsed(flatten(module, len(lines)), lines))
