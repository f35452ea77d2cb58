#!/usr/bin/env python3
"""Plants classic bugs in a small big-integer library, and checks that the cases catch each one."""
import json
import os
import subprocess

DIVISION_BUGS = [
    "shifts by the whole width",
    "drops the bits shifted out",
    "adds the borrow in one word",
    "doesn't pass a borrow on",
    "never adds back",
    "doesn't add back at the last digit",
    "doesn't add back twice running",
    "adds back, but keeps the digit",
    "adds the carry in one word",
    "doesn't pass a carry on",
]
KNUTH_BUGS = [
    "truncates the estimate",
    "trusts B - 1",
    "only expects an estimate of B",
    "lowers on a tie",
    "truncates r-hat",
]
RECIPROCAL_BUGS = [
    "stops the estimate at B - 1",
    "skips step 3",
    "skips step 4",
    "doesn't raise on a tie",
    "doesn't raise after lowering",
    "only raises after lowering",
]
LONG_RECIPROCAL_BUGS = [
    "skips step 1",
    "doesn't lower on a tie",
    "raises by the top word alone",
    "trusts a raised digit",
    "misses the tie in p >= d1",
]
MULTIPLICATION_BUGS = [
    "skips a row without clearing its top",
    "keeps one carry of two",
    "misses a sum of exactly B",
    "carries from B - 1",
    "expects carries below B - 1",
]

# Each comparison that goes into the reciprocal v can be wrong at a tie.
TIES = [f"misses the tie in {test}" for test in ("p < d0", "p >= d1", "p < t1", "(p, t0) >= d")]

# A shape is a width and two lengths.
LONG_SHAPES = ((16, 5, 3), (30, 6, 3), (32, 8, 4), (64, 5, 4), (64, 12, 7))
SHORT_SHAPES = ((64, 4, 1), (64, 4, 2), (8, 2, 1))


# Both versions of D3 return a digit, and whether the library wrongly trusts it.
def knuth_d3(window, divisor, b, bug):
    guess, rest = divmod(window[-1] * b + window[-2], divisor[-1])
    if bug == "truncates the estimate":
        guess %= b
    trusted = bug == "trusts B - 1" and guess >= b
    if trusted:
        guess = b - 1

    def is_too_high():
        too_large = guess == b if bug == "only expects an estimate of B" else guess >= b
        tie = 1 if bug == "lowers on a tie" and guess > 0 else 0
        return too_large or guess % b * divisor[-2] + tie > rest * b + window[-3]

    for _ in range(3):  # Two rounds are enough, and some of the bugs would go on for ever.
        if trusted or rest >= b or not is_too_high():
            break
        guess, rest = guess - 1, rest + divisor[-1]
        if bug == "truncates r-hat":
            rest %= b
    return guess % b, trusted


def reciprocal_of(d, b, bug):
    """Möller and Granlund's way to work out v, for a d of one or two words."""
    if d < b:
        return (b * b - 1) // d - b

    def at_least(left, right, test):
        return left > right if bug == f"misses the tie in {test}" else left >= right

    d1, d0 = divmod(d, b)
    v = reciprocal_of(d1, b, bug)
    p = (d1 * v + d0) % b
    if not at_least(p, d0, "p < d0"):
        drop = 1 + at_least(p, d1, "p >= d1")
        v, p = v - drop, (p - drop * d1) % b

    t1, t0 = divmod(v * d0, b)
    p = (p + t1) % b
    if not at_least(p, t1, "p < t1"):
        v -= 1 + at_least(p * b + t0, d, "(p, t0) >= d")
    return v


def reciprocal_d3(window, divisor, b, bug):
    k = min(len(divisor), 2)
    d = sum(word * b**i for i, word in enumerate(divisor[-k:]))
    u = sum(word * b**i for i, word in enumerate(window[-k - 1 :]))
    v = reciprocal_of(d, b, bug)
    if u // b == d and bug != "skips step 1":
        return b - 1, False

    whole, f = divmod(v * window[-1] + window[-1] * b + window[-2], b)
    guess = min(whole + 1, b - 1) if bug == "stops the estimate at B - 1" else whole + 1
    r = (u - (whole + 1) * d) % b**k
    lowers = r > f if k == 1 else r // b >= f + (bug == "doesn't lower on a tie")
    if lowers and bug != "skips step 3":
        guess, r = guess - 1, (r + d) % b**k

    raises = {
        "skips step 4": False,
        "doesn't raise on a tie": r > d,
        "doesn't raise after lowering": r >= d and not lowers,
        "only raises after lowering": r >= d and lowers,
        "raises by the top word alone": r // b ** (k - 1) >= divisor[-1],
    }.get(bug, r >= d)
    guess, r = (guess + raises) % b, (r - raises * d) % b**k

    # Such a library keeps r as the top of the remainder, so D4 has to leave that there.
    window[-k - 1 :] = [(guess * d + r) // b**i % b for i in range(k + 1)]
    return guess, raises and bug == "trusts a raised digit"


def divide(dividend, divisor, width, bug, d3=knuth_d3):
    b, n = 2**width, len(divisor)
    shift = width - divisor[-1].bit_length()

    def shifted(words):
        back = (width - shift) % width if bug == "shifts by the whole width" else width - shift
        return [(high << shift) % b | low >> back for low, high in zip([0] + words, words + [0])]

    rest, divisor, quotient = shifted(dividend), shifted(divisor)[:n], []
    if bug == "drops the bits shifted out":
        rest[-1] = 0

    added_back = False
    for j in reversed(range(len(rest) - n)):
        window = rest[j : j + n + 1]
        guess, trusted = d3(window, divisor, b, bug)
        rest[j : j + n + 1] = window

        carry = borrow = 0
        for i, factor in enumerate(divisor + [0]):
            carry, low = divmod(guess * factor + carry, b)
            if bug == "adds the borrow in one word":
                borrows = rest[j + i] < (low + borrow) % b
            elif bug == "doesn't pass a borrow on":
                borrows = rest[j + i] < low
            else:
                borrows = rest[j + i] < low + borrow
            rest[j + i], borrow = (rest[j + i] - low - borrow) % b, int(borrows)

        skips = (
            bug == "never adds back"
            or (bug == "doesn't add back at the last digit" and j == 0)
            or (bug == "doesn't add back twice running" and added_back)
        )
        added_back = borrow and not skips
        if added_back and not trusted:
            guess, carry = guess - (bug != "adds back, but keeps the digit"), 0
            for i, addend in enumerate(divisor + [0]):
                if bug == "adds the carry in one word":
                    carries = rest[j + i] + (addend + carry) % b >= b
                elif bug == "doesn't pass a carry on":
                    carries = rest[j + i] + addend >= b
                else:
                    carries = rest[j + i] + addend + carry >= b
                rest[j + i], carry = (rest[j + i] + addend + carry) % b, int(carries)
        quotient.insert(0, guess)

    remainder = [(low + high * b >> shift) % b for low, high in zip(rest[:n], rest[1:n] + [0])]
    return [quotient, remainder]


def divide_by_reciprocal(dividend, divisor, width, bug):
    return divide(dividend, divisor, width, bug, reciprocal_d3)


def multiply(multiplicand, multiplier, width, bug):
    b = 2**width

    # The top starts as leftovers, as in M1.
    total = [0] * len(multiplicand) + [1] * len(multiplier)
    for j, digit in enumerate(multiplier):
        if digit == 0 and bug == "skips a row without clearing its top":
            continue
        carry = 0
        for i, factor in enumerate(multiplicand):
            high, low = divmod(digit * factor, b)
            extra, word = divmod(low + total[i + j] + carry, b)
            if bug == "keeps one carry of two":
                extra = min(extra, 1)
            if bug == "misses a sum of exactly B" and word == 0 and extra > 0:
                extra -= 1
            if bug == "carries from B - 1" and word == b - 1:
                extra += 1
            total[i + j], carry = word, high + extra
            if bug == "expects carries below B - 1":
                carry = min(carry, b - 2)
        total[j + len(multiplicand)] = carry
    return [total]


def expect_caught(library, command, width, m, n, seed, bugs):
    arguments = f"{command} {m} {n} --width {width} --seed {seed} --json"
    output = subprocess.check_output([os.environ["PROGRAM"], *arguments.split()])
    cases = [
        [[int(word, 16) for word in number["words"]] for number in case["numbers"].values()]
        for case in json.loads(output)["cases"]
    ]

    def passes(bug):
        return all(library(*case[:2], width, bug) == case[2:] for case in cases)

    assert passes(None), arguments
    missed = [bug for bug in bugs if passes(bug)]
    assert not missed, (arguments, missed)


def changes_a_reciprocal(bug):
    return any(
        reciprocal_of(d, b, bug) != (b**3 - 1) // d - b
        for b in (2**width for width in range(1, 10))
        for d in range(b * b // 2, b * b)
    )


def check_missed_tie_changes_a_quotient():
    dividend, divisor = [0x1E7F, 0x7E5B, 0xD3FC], [0xE5CF, 0xE29F]
    quotient, _ = divide_by_reciprocal(dividend, divisor, 16, "misses the tie in p >= d1")
    assert quotient == [0xEF77, 0]  # The reference gives 0xef76.


def check_harmful_ties_are_caught():
    assert not changes_a_reciprocal(None)
    harmful = list(filter(changes_a_reciprocal, TIES))
    assert harmful
    for width in range(8, 65):
        for m, n in ((4, 2), (5, 3)):
            expect_caught(divide_by_reciprocal, "divide --reciprocal", width, m, n, width, harmful)


def check_every_bug_is_caught():
    for library, command, shapes, bugs in (
        (divide, "divide", LONG_SHAPES, DIVISION_BUGS + KNUTH_BUGS),
        (divide_by_reciprocal, "divide --reciprocal", SHORT_SHAPES, RECIPROCAL_BUGS),
        (
            divide_by_reciprocal,
            "divide --reciprocal",
            LONG_SHAPES,
            DIVISION_BUGS + RECIPROCAL_BUGS + LONG_RECIPROCAL_BUGS,
        ),
        (multiply, "multiply", LONG_SHAPES, MULTIPLICATION_BUGS),
    ):
        for width, m, n in shapes:
            for seed in range(4):
                expect_caught(library, command, width, m, n, seed, bugs)


def main():
    check_missed_tie_changes_a_quotient()
    check_harmful_ties_are_caught()
    check_every_bug_is_caught()


if __name__ == "__main__":
    main()
