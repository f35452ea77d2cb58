"""Works out a case's events and their explanations with Python's integers, for recheck.py.

This was written from the definitions in meanings.txt. If one of those changes, it has to follow.
"""


def explained(**details):
    """Keeps the events that happened. The others have False or None in place of an explanation."""
    return {name: detail for name, detail in details.items() if detail}


def first_of(details):
    return next(details, None)


def literal(width, word):
    return f"0x{word:0{-(-width // 4)}x}"


def words_up_to(last):
    return "word 1" if last == 1 else f"words 1 to {last}"


# Both versions of D3 return what D4 multiplies by, how the digit came about, and their events.
def knuth_d3(width, n, window, divisor):
    def word(number, i):
        return number // b**i % b

    b = 2**width
    top = word(divisor, n - 1)
    first, rest = divmod(window // b ** (n - 1), top)
    guess, tied, misleads = first, False, False
    while n > 1:
        left, right = guess * word(divisor, n - 2), rest % b * b + word(window, n - 2)
        if rest >= b:
            misleads = left > right
            break
        if guess < b and left <= right:
            tied = left == right
            break
        guess, rest = guess - 1, rest + top

    back = guess * divisor > window
    story = "estimated " + {b: "B", b + 1: "B + 1"}.get(first, literal(width, first))
    if guess < first:
        story += f", lowered to {literal(width, guess)}"
    if back:
        story += f", added back to give {literal(width, window // divisor)}"

    return guess, story, explained(
        estimate_base=first == b and story,
        estimate_above_base=first == b + 1 and story,
        one_correction=first < b and guess == first - 1 and story,
        two_corrections=first < b and guess == first - 2 and story,
        base_corrected_twice=first == b and guess == b - 2 and story,
        rest_overflows=misleads
        and f"r-hat passes B - 1, so D3 has to stop at {literal(width, guess)}",
        test_ties=tied
        and guess > 0
        and not back
        and f"D3's test is a tie, and {literal(width, guess)} has to be kept",
        add_back_corrected=back and guess < first < b and story,
        add_back_from_base=back and first == b and story,
    )


def head_and_reciprocal(width, n, divisor, k):
    d = divisor >> width * (n - k)
    return d, (2 ** (width * (k + 1)) - 1) // d - 2**width


def spelled(width, number, k):
    return " ".join(literal(width, word) for word in divmod(number, 2**width)[-k:])


def reciprocal_events(width, n, divisor):
    k = min(n, 2)
    d, v = head_and_reciprocal(width, n, divisor, k)
    _, alone = head_and_reciprocal(width, n, divisor, 1)
    told = f"the normalized divisor's head d is {spelled(width, d, k)}, so v is {literal(width, v)}"
    return explained(
        reciprocal_largest=v == 2**width - 1 and told,
        reciprocal_zero=v == 0 and told,
        reciprocal_drops_four=k == 2
        and v == alone - 4
        and f"{told}, down from {literal(width, alone)}",
    )


def missed_tie(width, u, d, v):
    """Returns the explanation, if a library that misses d's tie would get another digit for u."""
    b = 2**width
    d1, d0 = divmod(d, b)
    if d0 <= d1 or (b * b - d0) % d1 != 0:
        return None

    wrong = (b * b - d0) // d1 - b
    whole, f = divmod(wrong * (u // b**2) + u // b, b)
    digit, r = whole + 1, (u - (whole + 1) * d) % b**2
    if r // b >= f:
        digit, r = digit - 1, (r + d) % b**2
    return digit + (r >= d) != u // d and (
        f"v is {literal(width, v)}, but missing the tie makes it {literal(width, wrong)}, "
        "which gives another digit"
    )


def reciprocal_d3(width, n, window, divisor):
    b, k = 2**width, min(n, 2)
    d, v = head_and_reciprocal(width, n, divisor, k)
    u, head = window // b ** (n - k), spelled(width, d, k)
    if u // b == d:
        told = f"the top two words and d are both {head}, so the digit is {literal(width, b - 1)}"
        return b - 1, None, explained(top_words_equal=told)

    whole, f = divmod(v * (u // b**k) + u // b ** (k - 1), b)
    guess = estimate = whole + 1
    r = first_r = (u - estimate * d) % b**k
    story = "estimated " + ("B" if estimate == b else literal(width, estimate))
    if lowers := (r > f if k == 1 else r // b >= f):
        guess, r = guess - 1, (r + d) % b**k
        story += f", lowered to {literal(width, guess)}"
    if raises := (r >= d):
        guess += 1
        story += f", raised to {literal(width, guess)}"
    if guess * divisor > window:
        story += f", added back to give {literal(width, guess - 1)}"
        return guess, story, explained(
            estimate_wraps=estimate == b and story, add_back_raised=raises and story
        )

    return guess, story, explained(
        estimate_wraps=estimate == b and story,
        reciprocal_ties=k == 2 and missed_tie(width, u, d, v),
        unadjusted=not lowers and not raises and f"{story}, which is right",
        lowered=lowers and not raises and story,
        raised=raises and not lowers and story,
        lowered_and_raised=lowers and raises and story,
        lowering_ties=k == 2
        and first_r // b == f
        and estimate * d > u
        and f"{story}, as r's top word and f are both {literal(width, f)}",
        raising_ties=r == d
        and f"r and d are both {head}, so the digit is raised to {literal(width, guess)}",
        raising_nearly=k == 2
        and r < d
        and r // b == d // b
        and f"r is {spelled(width, r, k)} and d is {head}, so {literal(width, guess)} is kept",
    )


def digit_events(d3, width, n, window, divisor):
    def word(number, i):
        return number // b**i % b

    b = 2**width
    guess, story, events = d3(width, n, window, divisor)
    product = guess * divisor
    back = product > window
    negative = (window - product) % b ** (n + 1)
    middle = range(1, n - 1)

    return events | explained(
        largest_product=first_of(
            f"B - 1 is multiplied by word {i} of the normalized divisor, which is B - 1 too"
            for i in range(n)
            if guess == word(divisor, i) == b - 1
        ),
        borrow_ripples=n > 1
        and window % b < product % b
        and all(word(window, i) == word(product, i) for i in range(1, n))
        and f"word 0 borrows, and that ripples through {words_up_to(n - 1)}",
        subtrahend_wraps=first_of(
            f"word {i} of the product is B - 1, and with the borrow that makes B"
            for i in middle
            if word(product, i) == b - 1 and window % b**i < product % b**i
        ),
        add_back=back and story,
        add_back_to_zero=back and guess == 1 and story,
        add_back_ripples=back
        and negative % b + divisor % b >= b
        and all(word(negative, i) + word(divisor, i) == b - 1 for i in middle)
        and f"in the add-back, word 0 carries, and that ripples through {words_up_to(n - 2)}",
        addend_wraps=first_of(
            f"word {i} of the normalized divisor is B - 1, and with the carry that makes B"
            for i in middle
            if back and word(divisor, i) == b - 1 and negative % b**i + divisor % b**i >= b**i
        ),
    )


def division_events(width, m, n, dividend, divisor, quotient, remainder, reciprocal):
    b, shift = 2**width, n * width - divisor.bit_length()
    shifted, normalized = dividend << shift, divisor << shift
    windows = [shifted // b**j % (b * normalized) for j in range(m - n + 1)]
    d3 = reciprocal_d3 if reciprocal else knuth_d3
    digits = [digit_events(d3, width, n, window, normalized) for window in windows]
    digits = [{name: f"digit {j}: {at[name]}" for name in at} for j, at in enumerate(digits)]
    backs = [events.get("add_back") for events in digits]
    spill, bits = shifted // b**m, "1 bit" if shift == 1 else f"{shift} bits"
    events = explained(
        no_shift=shift == 0 and "the divisor is already normalized",
        full_shift=divisor // b ** (n - 1) == 1
        and f"the divisor's top word is 1, so both operands shift by {bits}",
        shift_spills=spill > 0 and f"the dividend gains the top word {literal(width, spill)}",
        add_back_first=backs[-1],
        add_back_last=backs[0],
        add_back_twice=first_of(
            f"digits {j + 1} and {j} both need an add-back"
            for j in reversed(range(m - n))
            if backs[j + 1] and backs[j]
        ),
        zero_digit=first_of(
            f"digit {j}: the digit is 0, and still has to be stored"
            for j in reversed(range(m - n + 1))
            if quotient // b**j % b == 0 < quotient // b**j
        ),
        zero_remainder=remainder == 0 and "nothing is left over",
        largest_remainder=0 < remainder == divisor - 1
        and "a dividend that's 1 larger would divide exactly",
    )
    if reciprocal:
        events |= reciprocal_events(width, n, normalized)
    for at in digits:  # The top digit is worked out first, so its explanations are kept.
        events |= at
    return events


def multiplication_events(width, m, n, multiplicand, multiplier, product):
    b, total = 2**width, [0] * (m + n)
    events = explained(
        short_product=product < b ** (m + n - 1) and "the product is a word shorter than its room"
    )
    for j in range(n):
        carry, left, row = 0, set(), {}
        for i in range(m):
            term = (multiplicand // b**i % b) * (multiplier // b**j % b)
            added = total[i + j] + carry
            step = explained(
                double_carry=term % b + added >= 2 * b
                and f"at word {i}, the product's high word gains 2",
                largest_step=term + added == b * b - 1
                and f"at word {i}, both factors, the total and the carry are B - 1",
            )
            row = step | row
            if i > 0:
                left.add((term + added) % b if carry else None)
            carry, total[i + j] = divmod(term + added, b)
        total[j + m] = carry
        top, upper = literal(width, carry), words_up_to(m - 1)
        ripple = f"word 0's carry ripples through {upper}, and {top} comes out of the top"
        row |= explained(
            zero_word=multiplier // b**j % b == 0
            and "there's nothing to add, but the total's new top word still has to be 0",
            largest_carry=carry == b - 1 and f"the carry {top} becomes the total's top word",
            first_row_ripples=j == 0 and left == {0} and ripple,
            last_row_ripples=0 < j == n - 1 and left == {0} and ripple,
            row_nearly_ripples=left == {b - 1}
            and f"one more carry out of word 0 would ripple through {upper}",
        )
        events = {name: f"row {j}: {detail}" for name, detail in row.items()} | events
    return events
