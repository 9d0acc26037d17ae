#!/usr/bin/env python3
"""Reaches each standard stream by every kind of name, and expects no file to be spoiled."""
import itertools
import os
import pathlib
import subprocess

PROGRAM = os.environ["PROGRAM"]
TEXT = b"100 0010 01FF\n350 0020\n"
PACKED, LIST = subprocess.Popen(
    [PROGRAM, "pack", "-", "-"], stdin=subprocess.PIPE, stdout=subprocess.PIPE, stderr=subprocess.PIPE
).communicate(TEXT)


def names_of(stream, number):
    os.symlink(f"/dev/{stream}", stream)
    return [f"/dev/{stream}", f"//dev/{stream}", f"/dev/fd/{number}", f"/proc/self/fd/{number}", stream]


STDIN, STDOUT, STDERR = ["-"] + names_of("stdin", 0), ["-"] + names_of("stdout", 1), names_of("stderr", 2)


def run_script(script, contents):
    """Runs it with `contents` in the file f, and returns its exit code, what it printed, and any f."""
    file = pathlib.Path("f")
    file.write_bytes(contents)
    done = subprocess.run(script, shell=True, capture_output=True)
    return done.returncode, done.stdout, done.stderr, file.read_bytes() if file.exists() else None


def run(command, contents):
    return run_script(f'"$PROGRAM" {command}', contents)


def expect(command, contents, *wanted):
    found = run(command, contents)
    assert found == wanted, (command, found)


# The packed recording has its stream to itself, and the list takes the other if there is one.
for name in STDOUT:
    expect(f"pack f {name}", TEXT, 0, PACKED, LIST, TEXT)
for name in STDERR:
    expect(f"pack f {name}", TEXT, 0, LIST, PACKED, TEXT)
for name in STDOUT + STDERR:
    expect(f"pack f {name} 2>&1", TEXT, 0, PACKED, b"", TEXT)
    expect(f"pack f {name} > g 2>&1 && cat g", TEXT, 0, PACKED, b"", TEXT)
expect("pack f g > g && cat g", TEXT, 0, PACKED, LIST, TEXT)
expect("pack f /dev/null", TEXT, 0, b"", LIST, TEXT)

# No command writes to the file that it reads.
os.symlink("f", "link")
inputs = [("f", ""), ("link", "")] + [(name, "< f") for name in STDIN]
outputs = [("f", ""), ("link", "")] + [(name, ">> f") for name in STDOUT]
for (verb, contents), (source, reading), (target, writing) in itertools.product(
    [("pack", TEXT), ("unpack", PACKED)], inputs, outputs
):
    refusal = b"cbr: the output would replace the input\n"
    expect(f"{verb} {source} {target} {reading} {writing}", contents, 2, b"", refusal, contents)
for source, reading in inputs:
    expect(f"faults {source} {reading} >> f", PACKED, 2, b"", refusal, PACKED)

# A device, like a terminal or a socket, may be both standard input and standard output.
assert run("pack - - < /dev/null > /dev/null", b"")[0] == 0

# --remove only takes an output that keeps a copy under a name, wherever the streams lead. Nobody
# reads the pipe, so opening it would hang.
os.mkfifo("pipe")
for name, target in ("to_null", "/dev/null"), ("to_pipe", "pipe"), ("to_kept", "kept"):
    os.symlink(target, name)
unsafe = [f"{name} {to}" for name in STDOUT for to in ("", "> g", ">> g", "> /dev/null")]
unsafe += [f"{name} {to}" for name in STDERR for to in ("", "2> g")]
unsafe += [f"{name} <> g" for name in STDIN]
unsafe += ["/dev/null", "/dev/zero", "to_null", "/dev/fd/3 3>&1", "/dev/fd/4", "pipe", "to_pipe"]
for verb, contents, output in ("pack", TEXT, PACKED), ("unpack", PACKED, TEXT):
    for target in unsafe:
        script = f': > g; exec 4> gone; rm gone; timeout 20 "$PROGRAM" {verb} --remove f {target}'
        code, printed, message, left = run_script(script + "; code=$?; cat g >&2; exit $code", contents)
        assert (code, printed, left) == (2, b"", contents), (verb, target, code, left)
        assert message.startswith(b"cbr: --remove ") and message.count(b"\n") == 1, (target, message)

    for before, target in itertools.product(
        ["rm -f kept", "echo old > kept"], ["kept", "to_kept", "kept > kept", "/dev/fd/3 3> kept"]
    ):
        script = f'{before}; "$PROGRAM" > /dev/null {verb} --remove f {target} && cat kept'
        code, printed, _, left = run_script(script, contents)
        assert (code, printed, left) == (0, output, None), (verb, target, code, left)
