no_shift              D1: the divisor's top bit is already set, so the shift is 0
full_shift            D1: the divisor's top word is 1, so the shift is the largest there is
shift_spills          D1: the shift moves bits of the dividend into a new top word
estimate_base         D3: the first estimate is B, which doesn't fit in a word
estimate_above_base   D3: the first estimate is B + 1
one_correction        D3: an estimate below B is lowered once
two_corrections       D3: an estimate below B is lowered twice
base_corrected_twice  D3: an estimate of B is lowered twice, so even B - 1 was too high
rest_overflows        D3: r-hat outgrows a word, and its low word alone would lower a right digit
test_ties             D3: the test's two sides are equal, and the digit is right and isn't 0
reciprocal_largest    D3: the reciprocal v is B - 1, the largest there is
reciprocal_zero       D3: the reciprocal v is 0
reciprocal_drops_four D3: the reciprocal v is 4 less than the divisor's top word alone would give
reciprocal_ties       D3: working out v meets a tie in p >= d1, missing it would change a digit, and no add-back follows
top_words_equal       D3: the top two words equal the divisor's head d, so the digit is B - 1, with no estimate
estimate_wraps        D3: the estimate from the reciprocal is B, which doesn't fit in a word
unadjusted            D3: the estimate is neither lowered nor raised, and no add-back follows
lowered               D3: the estimate is lowered but not raised, and no add-back follows
raised                D3: the estimate is raised but not lowered, and no add-back follows
lowered_and_raised    D3: the estimate is lowered and then raised, and no add-back follows
lowering_ties         D3: the top word of the rest r equals the fraction f, the estimate is too high, and no add-back follows
raising_ties          D3: the test for raising finds the rest r equal to the divisor's head d, and no add-back follows
raising_nearly        D3: the test for raising finds r below d, with the same top word, and no add-back follows
largest_product       D4: the digit B - 1 is multiplied by a divisor word of B - 1
borrow_ripples        D4: word 0 borrows, and the rest, through the divisor's top word, only pass that on
subtrahend_wraps      D4: below the divisor's top word, a product word of B - 1 meets a borrow
add_back              D6: the estimate passes D3 but is too high, so the divisor is added back
add_back_first        D6: the first digit to be worked out needs an add-back
add_back_last         D6: the last digit needs an add-back, which gives the remainder
add_back_to_zero      D6: an add-back lowers a digit from 1 to 0
add_back_corrected    D6: an estimate below B is lowered in D3, and still needs an add-back
add_back_from_base    D6: an estimate of B is lowered in D3, and still needs an add-back
add_back_raised       D6: an estimate is raised in D3, and then needs an add-back
add_back_twice        D6: two digits in a row need an add-back
add_back_ripples      D6: word 0 carries, and the rest, below the divisor's top word, only pass that on
addend_wraps          D6: below the divisor's top word, one of its words is B - 1 and meets a carry
zero_digit            D5: a quotient digit is 0, below one that isn't
zero_remainder        D8: the division is exact
largest_remainder     D8: the remainder is one less than the divisor, and isn't 0
zero_word             M2: a word of the multiplier is 0, so its row is skipped
double_carry          M4: adding the running total and the carry to a product carries twice
largest_step          M4: a step's sum is B^2 - 1, which fills both of its words
first_row_ripples     M4: in the first row, a carry zeroes each word above the lowest
last_row_ripples      M4: in the last of several rows, a carry zeroes each word above the lowest
row_nearly_ripples    M4: in a row, a carry makes each word above the lowest B - 1
largest_carry         M5: a row ends with a carry of B - 1
short_product         M6: the product's top word is 0
