"""Runs a script's tests, so that none has to be listed and none can be left out.

The scripts run side by side, so their limits on time allow for a busy machine.
"""
import ast
import sys


def run_tests():
    """Calls each function in the script, in order, apart from helpers, whose names begin with _.

    The names come from the source, so a test that's defined below this call is an error.
    """
    script = sys.modules["__main__"]
    with open(script.__file__) as source:
        names = [node.name for node in ast.parse(source.read()).body
                 if isinstance(node, ast.FunctionDef) and not node.name.startswith("_")]
    assert names and len(set(names)) == len(names), "each test needs a name of its own"
    for test in [getattr(script, name) for name in names]:
        print("#", test.__name__, flush=True)
        test()
