#!/usr/bin/env python3
# Runs README.md's commands as they're written, and checks that they print what it says.
import os, re, subprocess, textwrap

os.chdir(os.path.join(os.path.dirname(__file__), ".."))
readme = open("README.md").read()
plain, year = re.findall(r"^    tmp/main ((?:.*\\\n)*.*)", readme, re.MULTILINE)
shown = re.search(r"starts like this:\n\n((?:    .*\n|\n)+)", readme)[1]


def run(arguments):
    return subprocess.check_output('"$PROGRAM" ' + arguments, shell=True, text=True)


assert run(plain).startswith(textwrap.dedent(shown).rstrip())
assert run(plain + " --explain") == open("example/explained.txt").read()
assert run(year) == open("example/filed.txt").read()
