"""Turns a file's bytes into a tree and into lines, just as Python would read them."""

import ast
import codecs
import tokenize

from stet import Refusal


def parse(source):
    try:
        tree = ast.parse(source)
        compile(tree, "script", "exec", dont_inherit=True)  # This finds errors that the parser doesn't.
    except SyntaxError as error:
        raise Refusal(error.lineno or None, f"this isn't valid Python: {error.msg}") from None
    except ValueError as error:
        raise Refusal(None, f"this isn't valid Python: {error}") from None
    return tree


def decode_lines(source):
    lines = source.splitlines()

    # The parser allows stray bytes in a comment, but detect_encoding doesn't.
    cleaned = (line.decode("utf-8", "replace").encode() + b"\n" for line in lines)
    encoding, heading = tokenize.detect_encoding(cleaned.__next__)
    if not keeps_ascii(encoding):
        message = f"the encoding {encoding} isn't supported, as it changes what ASCII characters mean"
        raise Refusal(len(heading), message)
    return [line.decode(encoding, "replace") for line in lines]


def keeps_ascii(encoding):
    """If it doesn't, a comment can spell a line break that `python FILE` sees and `ast.parse` misses."""
    decoder = codecs.getincrementaldecoder(encoding)()
    try:
        return all(decoder.decode(bytes([code])) == chr(code) for code in range(128))
    except UnicodeError:
        return False
