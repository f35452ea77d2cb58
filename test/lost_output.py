#!/usr/bin/env python3
"""Breaks each output of a run in each way, and checks that it only exits 0 if nothing was lost."""
import os
import resource
import subprocess


# Each of these breaks the file descriptor that it's given.
def full_disk(fd):
    os.dup2(os.open("/dev/full", os.O_WRONLY), fd)


def read_only(fd):
    os.dup2(os.open(os.devnull, os.O_RDONLY), fd)


def room_for_ten_bytes(fd):
    os.dup2(os.open("short", os.O_WRONLY | os.O_CREAT | os.O_TRUNC), fd)
    resource.setrlimit(resource.RLIMIT_FSIZE, (10, 10))


def closed_pipe(fd):
    reader, writer = os.pipe()
    os.close(reader)
    os.dup2(writer, fd)


def run_broken(command, fault, fd):
    """Returns the exit code as a shell gives it, and what reached standard output and error."""
    run = subprocess.run(command, capture_output=True, preexec_fn=lambda: fault(fd))
    code = 128 - run.returncode if run.returncode < 0 else run.returncode
    return code, run.stdout, run.stderr


EXIT_CODES = {os.close: 3, read_only: 3, room_for_ten_bytes: 3, closed_pipe: 141}
if os.access("/dev/full", os.W_OK):
    EXIT_CODES[full_disk] = 3

for arguments, misses_events in (
    ("divide 3 2", True),
    ("divide 4 3 --reciprocal", True),
    ("multiply 1 1", True),
    ("divide 5 3", False),
    ("multiply 3 2", False),
    ("events 7 5", False),
):
    for form in ("", "--json", "--lines"):
        command = [os.environ["PROGRAM"], *arguments.split(), *form.split()]
        whole = subprocess.run(command, capture_output=True, check=True)
        assert bool(whole.stderr) == (misses_events and form == "--lines"), command

        for fault, code in EXIT_CODES.items():
            where = (arguments, form, fault.__name__)
            exit_code, _, stderr = run_broken(command, fault, 1)
            assert exit_code == code, where
            assert (b"the output is incomplete" in stderr) == (code == 3), where

            exit_code, stdout, _ = run_broken(command, fault, 2)
            assert exit_code == (code if whole.stderr else 0) and stdout == whole.stdout, where
