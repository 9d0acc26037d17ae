#!/usr/bin/env python3
"""Reaches each standard stream by every kind of name, and expects no file to be spoiled."""
import itertools
import os
import subprocess

PROGRAM = os.environ["PROGRAM"]
TEXT = b"100 0010 01FF\n350 0020\n"
PACKED, LIST = subprocess.Popen(
    [PROGRAM, "pack", "-", "-"], stdin=subprocess.PIPE, stdout=subprocess.PIPE, stderr=subprocess.PIPE
).communicate(TEXT)


def names_of(stream, number):
    os.symlink(f"/dev/{stream}", stream)
    return [f"/dev/{stream}", f"//dev/{stream}", f"/dev/fd/{number}", f"/proc/self/fd/{number}", stream]


STDIN, STDOUT, STDERR = ["-"] + names_of("stdin", 0), ["-"] + names_of("stdout", 1), names_of("stderr", 2)


def run(command, contents):
    """Runs it with `contents` in the file f, and returns its exit code, what it printed, and f."""
    with open("f", "wb") as file:
        file.write(contents)
    done = subprocess.run(f'"$PROGRAM" {command}', shell=True, capture_output=True)
    with open("f", "rb") as file:
        return done.returncode, done.stdout, done.stderr, file.read()


def expect(command, contents, *wanted):
    found = run(command, contents)
    assert found == wanted, (command, found)


# The packed recording has its stream to itself, and the list takes the other if there is one.
for name in STDOUT:
    expect(f"pack f {name}", TEXT, 0, PACKED, LIST, TEXT)
for name in STDERR:
    expect(f"pack f {name}", TEXT, 0, LIST, PACKED, TEXT)
for name in STDOUT + STDERR:
    expect(f"pack f {name} 2>&1", TEXT, 0, PACKED, b"", TEXT)
    expect(f"pack f {name} > g 2>&1 && cat g", TEXT, 0, PACKED, b"", TEXT)
expect("pack f g > g && cat g", TEXT, 0, PACKED, LIST, TEXT)
expect("pack f /dev/null", TEXT, 0, b"", LIST, TEXT)

# No command writes to the file that it reads.
os.symlink("f", "link")
inputs = [("f", ""), ("link", "")] + [(name, "< f") for name in STDIN]
outputs = [("f", ""), ("link", "")] + [(name, ">> f") for name in STDOUT]
for (verb, contents), (source, reading), (target, writing) in itertools.product(
    [("pack", TEXT), ("unpack", PACKED)], inputs, outputs
):
    refusal = b"cbr: the output would replace the input\n"
    expect(f"{verb} {source} {target} {reading} {writing}", contents, 2, b"", refusal, contents)
for source, reading in inputs:
    expect(f"faults {source} {reading} >> f", PACKED, 2, b"", refusal, PACKED)

# A device, like a terminal or a socket, may be both standard input and standard output.
assert run("pack - - < /dev/null > /dev/null", b"")[0] == 0
