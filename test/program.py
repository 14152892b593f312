# Lets the scripts in this folder run the built program.
import os
import subprocess

PROGRAM = os.environ["PROGRAM"]


def later(*arguments, script=""):
    """Returns the output of a command that has to succeed, and mustn't be kept waiting."""
    return subprocess.check_output([PROGRAM, *arguments], input=script.encode(), timeout=30).decode()
