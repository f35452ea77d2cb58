#!/usr/bin/env python3
"""Works out every printed case again with Python's integers, and compares answers and events.

The tests in src/ do this for all small operands. This covers real word widths, and what's printed.
"""
import json
import os
import subprocess

EVENT_COUNTS = {"divide": 25, "multiply": 8}


def run(*arguments):
    command = [os.environ["PROGRAM"], *map(str, arguments)]
    return subprocess.run(command, check=True, capture_output=True, text=True).stdout


def true_names(**conditions):
    return {name for name, holds in conditions.items() if holds}


def digit_events(b, n, window, v):
    def word(number, i):
        return number // b**i % b

    top = word(v, n - 1)
    first, rest = divmod(window // b ** (n - 1), top)
    guess, tied, misleads = first, False, False
    while n > 1:
        left, right = guess * word(v, n - 2), rest % b * b + word(window, n - 2)
        if rest >= b:
            misleads = left > right
            break
        if guess < b and left <= right:
            tied = left == right
            break
        guess, rest = guess - 1, rest + top

    product = guess * v
    back = product > window
    negative = (window - product) % b ** (n + 1)
    middle = range(1, n - 1)
    return true_names(
        estimate_base=first == b,
        estimate_above_base=first == b + 1,
        one_correction=first < b and guess == first - 1,
        two_corrections=first < b and guess == first - 2,
        base_corrected_twice=first == b and guess == b - 2,
        rest_overflows=misleads,
        test_ties=tied and guess > 0 and not back,
        largest_product=guess == b - 1 and any(word(v, i) == b - 1 for i in range(n)),
        borrow_ripples=n > 1
        and window % b < product % b
        and all(word(window, i) == word(product, i) for i in range(1, n)),
        subtrahend_wraps=any(
            word(product, i) == b - 1 and window % b**i < product % b**i for i in middle
        ),
        add_back=back,
        add_back_to_zero=back and guess == 1,
        add_back_corrected=back and guess < first < b,
        add_back_from_base=back and first == b,
        add_back_ripples=back
        and negative % b + v % b >= b
        and all(word(negative, i) + word(v, i) == b - 1 for i in middle),
        addend_wraps=back
        and any(word(v, i) == b - 1 and negative % b**i + v % b**i >= b**i for i in middle),
    )


def division_events(width, m, n, u, v, q, r):
    assert q * v + r == u and 0 <= r < v
    b, shift = 2**width, n * width - v.bit_length()
    windows = [(u << shift) // b**j % (b * v << shift) for j in range(m - n + 1)]
    digits = [digit_events(b, n, window, v << shift) for window in windows]
    backs = ["add_back" in events for events in digits]
    return true_names(
        no_shift=shift == 0,
        full_shift=0 < shift == width - 1,
        shift_spills=u << shift >= b**m,
        add_back_first=backs[-1],
        add_back_last=backs[0],
        add_back_twice=any(map(all, zip(backs, backs[1:]))),
        zero_digit=any(q // b**j % b == 0 < q // b**j for j in range(m - n + 1)),
        zero_remainder=r == 0,
        largest_remainder=0 < r == v - 1,
    ).union(*digits)


def multiplication_events(width, m, n, u, v, product):
    assert u * v == product
    b, total = 2**width, [0] * (m + n)
    events = true_names(short_product=product < b ** (m + n - 1))
    for j in range(n):
        carry, left = 0, set()
        for i in range(m):
            term, added = (u // b**i % b) * (v // b**j % b), total[i + j] + carry
            events |= true_names(
                double_carry=term % b + added >= 2 * b, largest_step=term + added == b * b - 1
            )
            if i > 0:
                left.add((term + added) % b if carry else None)
            carry, total[i + j] = divmod(term + added, b)
        total[j + m] = carry
        events |= true_names(
            zero_word=v // b**j % b == 0,
            largest_carry=carry == b - 1,
            first_row_ripples=j == 0 and left == {0},
            last_row_ripples=0 < j == n - 1 and left == {0},
            row_nearly_ripples=left == {b - 1},
        )
    return events


def check(operation, width, m, n, seed):
    arguments = (operation, m, n, "--width", width, "--seed", seed)
    document = json.loads(run(*arguments, "--json"))
    model = division_events if operation == "divide" else multiplication_events
    expected_lines, listed = [], []
    for case in document["cases"]:
        values = []
        for name, number in case["numbers"].items():
            words = [int(word, 16) for word in number["words"]]
            values.append(int(number["hex"], 16))
            assert all(word < 2**width for word in words)
            assert sum(word << width * i for i, word in enumerate(words)) == values[-1]
            expected_lines.append([name] + [word[2:] for word in reversed(number["words"])])

        assert [-(-value.bit_length() // width) for value in values[:2]] == [m, n]
        listed.append({event["event"] for event in case["events"]})
        assert listed[-1] == model(width, m, n, *values), (arguments, case)
        expected_lines += [["*", e["event"], *e["detail"].split()] for e in case["events"]]

    reached = set().union(*listed)
    missed = {event["event"] for event in document["unreached"]}
    assert not reached & missed and len(reached | missed) == EVENT_COUNTS[operation], arguments
    for index, events in enumerate(listed):
        assert events.difference(*listed[:index], *listed[index + 1 :]), arguments
    if width >= 8:
        assert all(event["impossible"] for event in document["unreached"]), arguments

    # The text has the same numbers and events, in the same order.
    starts = {line[0] for line in expected_lines}
    lines = [line.split() for line in run(*arguments).splitlines()]
    assert [line for line in lines if line and line[0] in starts] == expected_lines, arguments


for width in (1, 2, 7, 8, 15, 30, 32, 33, 52, 63, 64):
    for m, n in ((1, 1), (3, 1), (2, 2), (4, 2), (3, 3), (4, 3), (5, 4), (8, 4), (17, 9)):
        check("divide", width, m, n, seed=width + m)
        check("multiply", width, m, n, seed=width + m)
    check("multiply", width, 2, 5, seed=-1)
