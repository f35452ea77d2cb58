#!/usr/bin/env python3
"""Works out every printed case again with Python's integers: its answer, events and explanations.

The tests in src/ do this for all small operands. This covers real word widths, and what's printed.
"""
import json
import os
import subprocess
from collections import namedtuple

from plain_events import division_events, multiplication_events

EVENT_COUNTS = {("divide", False): 25, ("divide", True): 30, ("multiply", False): 8}

# The definitions that plain_events.py was written from.
with open(os.path.join(os.path.dirname(__file__), "meanings.txt")) as file:
    MEANINGS = dict(line.strip().split(maxsplit=1) for line in file)

# What a reader takes each need to mean, for words of w bits, and operands of m and n words.
NEEDS = {
    "words of 2 or more bits": lambda w, m, n: w >= 2,
    "words of 3 or more bits": lambda w, m, n: w >= 3,
    "words of 4 or more bits": lambda w, m, n: w >= 4,
    "words of 5 or more bits": lambda w, m, n: w >= 5,
    "a divisor that's more than 1": lambda w, m, n: w * n > 1,
    "a divisor of 2 or more words": lambda w, m, n: n >= 2,
    "a divisor of 3 or more words": lambda w, m, n: n >= 3,
    "a dividend of 2 or more words": lambda w, m, n: m >= 2,
    "a dividend of 3 or more words": lambda w, m, n: m >= 3,
    "a dividend of 5 or more words": lambda w, m, n: m >= 5,
    "a dividend that's longer than the divisor": lambda w, m, n: m > n,
    "a longer dividend, operands of 4 or more words, or words of 1 bit": (
        lambda w, m, n: m > n or n >= 4 or w == 1
    ),
    "a divisor of 2 or more words, or words of 5 or more bits": lambda w, m, n: n >= 2 or w >= 5,
    "a multiplicand of 2 or more words": lambda w, m, n: m >= 2,
    "a multiplicand of 3 or more words": lambda w, m, n: m >= 3,
    "a multiplier of 2 or more words": lambda w, m, n: n >= 2,
}


def stdout_and_stderr(*arguments):
    command = [os.environ["PROGRAM"], *map(str, arguments)]
    result = subprocess.run(command, check=True, capture_output=True, text=True)
    return result.stdout, result.stderr


def run(*arguments):
    stdout, stderr = stdout_and_stderr(*arguments)
    assert stderr == "", arguments
    return stdout


class Search(namedtuple("Search", "operation width m n seed reciprocal")):
    def options(self):
        return "--width", self.width, "--seed", self.seed, *["--reciprocal"] * self.reciprocal

    def arguments(self):
        return self.operation, self.m, self.n, *self.options()

    def shape(self):
        return self.width, self.m, self.n


def values_of(case):
    return [int(number["hex"], 16) for number in case["numbers"].values()]


def names_of(events):
    return {event["event"] for event in events}


def reached_in(document):
    return set().union(*(names_of(case["events"]) for case in document["cases"]))


def need_of(event):
    return event["reason"].removeprefix("impossible, since it needs ")


def case_line(case):
    """Returns the line that --lines prints for this case of the JSON."""
    numbers = [number["hex"] for number in case["numbers"].values()]
    assert numbers == [hex(int(number, 16)) for number in numbers]
    events = ",".join(sorted(event["event"] for event in case["events"])) or "-"
    return " ".join([*numbers, events]) + "\n"


def text_lines(document):
    """Returns the whole text that goes with this JSON, without the spaces that line it up."""
    (m, n), cases, unreached = document["lengths"], document["cases"], document["unreached"]
    verb, letter = ("Dividing", "D") if document["operation"] == "divide" else ("Multiplying", "M")
    method = "a reciprocal" if "algorithm" in document else f"Knuth's Algorithm {letter}"
    reached = {event["event"]: event["meaning"] for case in cases for event in case["events"]}
    lines = [
        f"{verb} {m:,} word{'s' * (m > 1)} by {n:,} with {method}, "
        f"in base B = 2^{document['width']} (seed {document['seed']})",
        f"Reached {len(reached)} of {len(reached) + len(unreached)} events "
        f"with {len(cases)} case{'s' * (len(cases) != 1)}.",
        "Numbers are in hexadecimal, top word first. Words, digits and rows count up from 0.",
    ]
    for index, case in enumerate(cases):
        lines += ["", f"Case {index + 1}"]
        for name, number in case["numbers"].items():
            lines.append(" ".join([name] + [word[2:] for word in reversed(number["words"])]))
        lines += case["construction"].replace(". ", ".\n").splitlines()
        lines += [f"* {event['event']} {event['detail']}" for event in case["events"]]

    assert all(meaning == MEANINGS[name] for name, meaning in reached.items())
    lines += ["", "Reached"] + [f"{name} {MEANINGS[name]}" for name in MEANINGS if name in reached]
    if unreached:
        lines += ["", "Not reached"]
    for event in unreached:
        assert event["meaning"] == MEANINGS[event["event"]]
        lines += [f"{event['event']} {event['meaning']}", f"({event['reason']})"]
    return lines


def check_header(search, document):
    header = [document[key] for key in ("operation", "width", "lengths", "seed")]
    assert header == [search.operation, search.width, [search.m, search.n], search.seed], search
    algorithm = document.get("algorithm", "left out")
    assert algorithm == ("reciprocal" if search.reciprocal else "left out"), search


def check_numbers(search, case):
    """Each number has its name and its length, and its words say the same as its hex."""
    width, m, n = search.shape()
    sizes = {
        "divide": [("dividend", m), ("divisor", n), ("quotient", m - n + 1), ("remainder", n)],
        "multiply": [("multiplicand", m), ("multiplier", n), ("product", m + n)],
    }[search.operation]
    numbers, values = case["numbers"], values_of(case)
    assert [(name, len(numbers[name]["words"])) for name in numbers] == sizes, search
    assert [-(-value.bit_length() // width) for value in values[:2]] == [m, n], search

    for number, value in zip(numbers.values(), values):
        words = [int(word, 16) for word in number["words"]]
        assert all(word < 2**width for word in words), search
        assert sum(word << width * i for i, word in enumerate(words)) == value, search


def check_answer(search, case):
    if search.operation == "divide":
        dividend, divisor, quotient, remainder = values_of(case)
        assert quotient * divisor + remainder == dividend and 0 <= remainder < divisor, search
    else:
        multiplicand, multiplier, product = values_of(case)
        assert multiplicand * multiplier == product, search


def check_explanations(search, case):
    if search.operation == "divide":
        expected = division_events(*search.shape(), *values_of(case), search.reciprocal)
    else:
        expected = multiplication_events(*search.shape(), *values_of(case))
    details = [(event["event"], event["detail"]) for event in case["events"]]
    assert sorted(details) == sorted(expected.items()), (search, case)


def check_events_command(search, case):
    """The events command gives a printed division the same answer, events and line."""
    dividend, divisor, quotient, remainder = map(hex, values_of(case))
    arguments = ("events", dividend, divisor, *search.options())
    summary = dict(quotient=quotient, remainder=remainder, events=sorted(names_of(case["events"])))
    assert json.loads(run(*arguments, "--json")) == summary, search
    assert run(*arguments, "--lines") == case_line(case), search


def check_cover(search, document):
    """Each event is reached or missed, and never both. Each case has one that no other has."""
    reached, missed = reached_in(document), names_of(document["unreached"])
    assert not reached & missed, search
    assert len(reached | missed) == EVENT_COUNTS[search.operation, search.reciprocal], search

    listed = [names_of(case["events"]) for case in document["cases"]]
    for index, events in enumerate(listed):
        assert events.difference(*listed[:index], *listed[index + 1 :]), search


def check_reasons(search, document):
    """A missed event needs something that the shape lacks, or else the words are narrow."""
    for event in document["unreached"]:
        if event["impossible"]:
            assert not NEEDS[need_of(event)](*search.shape()), (search, event)
        else:
            assert event["reason"] == "not found, though it may be possible", (search, event)
            assert search.width < 8, (search, event)


def check_text(search, document):
    lines = [" ".join(line.split()) for line in run(*search.arguments()).splitlines()]
    assert lines == text_lines(document), search


def check_lines(search, document):
    stdout, stderr = stdout_and_stderr(*search.arguments(), "--lines")
    assert stdout == "".join(map(case_line, document["cases"])), search
    assert stderr.splitlines() == [
        f"rarecarry: {event['event']} wasn't reached ({event['reason']})"
        for event in document["unreached"]
    ], search


def check_search(search, document):
    check_header(search, document)
    for case in document["cases"]:
        check_numbers(search, case)
        check_answer(search, case)
        check_explanations(search, case)
        if search.operation == "divide":
            check_events_command(search, case)
    check_cover(search, document)
    check_reasons(search, document)
    check_text(search, document)
    check_lines(search, document)


def check_needs(documents):
    """What an event is said to need in one search, it had in every search that reached it."""
    stated_needs = {
        (event["event"], need_of(event))
        for document in documents.values()
        for event in document["unreached"]
        if event["impossible"]
    }
    for search, document in documents.items():
        reached = reached_in(document)
        for name, need in stated_needs:
            assert name not in reached or NEEDS[need](*search.shape()), (search, name, need)


def check_nothing_was_skipped(documents):
    reached = set().union(*map(reached_in, documents.values()))
    assert reached == set(MEANINGS), "some event's explanation was never checked"
    missed = [event for document in documents.values() for event in document["unreached"]]
    assert not all(event["impossible"] for event in missed), "no event was only not found"


def searches():
    for width in (1, 2, 3, 7, 8, 15, 30, 32, 33, 52, 63, 64):
        for m, n in ((1, 1), (3, 1), (2, 2), (4, 2), (3, 3), (4, 3), (5, 4), (8, 4), (17, 9)):
            yield Search("divide", width, m, n, seed=width + m, reciprocal=False)
            yield Search("divide", width, m, n, seed=width + m, reciprocal=True)
            yield Search("multiply", width, m, n, seed=width + m, reciprocal=False)
        yield Search("multiply", width, 2, 5, seed=-1, reciprocal=False)


def main():
    documents = {search: json.loads(run(*search.arguments(), "--json")) for search in searches()}
    for search, document in documents.items():
        check_search(search, document)
    check_needs(documents)
    check_nothing_was_skipped(documents)


if __name__ == "__main__":
    main()
