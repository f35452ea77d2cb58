#!/usr/bin/env python3
"""Runs long operands through the built program, and checks that every event is still reached."""
import json
import os
import subprocess

for operation, m, n, width in (
    ("divide", 8000, 4000, 64),
    ("divide", 200_000, 3, 64),
    ("divide", 4000, 2000, 3),
    ("divide --reciprocal", 8000, 4000, 64),
    ("divide --reciprocal", 200_000, 3, 64),
    ("divide --reciprocal", 4000, 2000, 8),
    ("multiply", 5000, 5000, 64),
    ("multiply", 3, 200_000, 32),
    ("multiply", 4000, 2000, 2),
):
    arguments = f"{operation} {m} {n} --width {width} --json"
    document = json.loads(subprocess.check_output([os.environ["PROGRAM"], *arguments.split()]))
    assert document["unreached"] == [], arguments
    for case in document["cases"]:
        first, second, *answer = (int(number["hex"], 16) for number in case["numbers"].values())
        assert [-(-number.bit_length() // width) for number in (first, second)] == [m, n], arguments
        if operation.startswith("divide"):
            assert answer[0] * second + answer[1] == first and answer[1] < second, arguments
        else:
            assert answer == [first * second], arguments

    if m + n > 200_000:  # These have the longest lines, and are quick enough to run again.
        command = [os.environ["PROGRAM"], *arguments.replace("--json", "--lines").split()]
        lines = subprocess.check_output(command, text=True).splitlines()
        assert [line.split(" ")[:-1] for line in lines] == [
            [number["hex"] for number in case["numbers"].values()] for case in document["cases"]
        ], arguments

# Linux passes at most 128 KiB in one argument, with the zero byte that ends it.
dividend, divisor = 3**330_000, 7**90_000
numbers = [hex(number) for number in (dividend, divisor, *divmod(dividend, divisor))]
for options in ([], ["--reciprocal"]):
    command = [os.environ["PROGRAM"], "events", *numbers[:2], *options]
    summary = json.loads(subprocess.check_output([*command, "--json"]))
    assert [summary["quotient"], summary["remainder"]] == numbers[2:], options

    line = " ".join([*numbers, ",".join(summary["events"]) or "-"]) + "\n"
    assert subprocess.check_output([*command, "--lines"], text=True) == line, options
