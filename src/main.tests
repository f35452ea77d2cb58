// These tests run the real main on a simulated machine. They're grouped by what they try: a
// search's text, JSON and lines, then `events`, particular events, refusals, and the rest.
import json
import server/scenarios { CommandResult, run_command, start_command }

fn with_tool(scene: fn()) { scenarios.run(main, autostart: false, scene) }

fn only_prints(lines: Str) -> CommandResult { CommandResult { stdout: "{lines}\n" } }

fn prints_answer(quotient: Str, remainder: Str, events: Str) -> CommandResult {
  CommandResult { stdout: "quotient {quotient}\nremainder {remainder}\nevents {events}\n" }
}

fn refusal(message: Str) -> CommandResult {
  CommandResult { exit_code: 2, stderr: "rarecarry: {message} (see --help)\n" }
}

// A search's text

test "the text begins with the shape and a count, even for one bit by one bit" with scenarios {
  with_tool(() => {
    result = run_command("divide 1 1 --width 1")
    expect result.exit_code == 0 and result.stderr == ""
    expect result.stdout.starts_with("""
      Dividing 1 word by 1 with Knuth's Algorithm D, in base B = 2^1 (seed 0)
      Reached 4 of 25 events with 1 case.
      Numbers are in hexadecimal, top word first. Words, digits and rows count up from 0.

      Case 1
        dividend   1
        divisor    1
        quotient   1
        remainder  0
      """)
  })
}

test "a multiplication's text has its cases, then the events reached and missed" with scenarios {
  with_tool(() => {
    expect run_command("multiply 2 3 -w 8 --seed -1") == only_prints("""
      Multiplying 2 words by 3 with Knuth's Algorithm M, in base B = 2^8 (seed -1)
      Reached 7 of 8 events with 3 cases.
      Numbers are in hexadecimal, top word first. Words, digits and rows count up from 0.

      Case 1
        multiplicand  55 56
        multiplier    01 00 03
        product       00 55 57 00 02
        The multiplier has words near 0, B/2 and B, shifted right by 7 bits.
        The multiplicand was worked out so that the first row just reaches a round number.
        * zero_word          row 1: there's nothing to add, but the total's new top word still has to be 0
        * first_row_ripples  row 0: word 0's carry ripples through word 1, and 0x01 comes out of the top
        * short_product      the product is a word shorter than its room

      Case 2
        multiplicand  ff ff
        multiplier    ff 01 ff
        product       ff 00 ff fe 01
        The multiplier has words near 0, B/2 and B.
        The multiplicand has all ones.
        * last_row_ripples    row 2: word 0's carry ripples through word 1, and 0xff comes out of the top
        * row_nearly_ripples  row 0: one more carry out of word 0 would ripple through word 1
        * largest_carry       row 2: the carry 0xff becomes the total's top word

      Case 3
        multiplicand  89 8e
        multiplier    fe f9 69
        product       89 00 e7 89 3e
        The multiplier has random words.
        The multiplicand was worked out so that the product just reaches a round number.
        * double_carry      row 2: at word 1, the product's high word gains 2
        * last_row_ripples  row 2: word 0's carry ripples through word 1, and 0x89 comes out of the top

      Reached
        zero_word           M2: a word of the multiplier is 0, so its row is skipped
        double_carry        M4: adding the running total and the carry to a product carries twice
        first_row_ripples   M4: in the first row, a carry zeroes each word above the lowest
        last_row_ripples    M4: in the last of several rows, a carry zeroes each word above the lowest
        row_nearly_ripples  M4: in a row, a carry makes each word above the lowest B - 1
        largest_carry       M5: a row ends with a carry of B - 1
        short_product       M6: the product's top word is 0

      Not reached
        largest_step  M4: a step's sum is B^2 - 1, which fills both of its words
                      (impossible, since it needs a multiplicand of 3 or more words)
      """)
  })
}

test "a division's text has its cases, then the events reached and missed" with scenarios {
  with_tool(() => {
    expect run_command("divide 2 1 -w 8 --reciprocal") == only_prints("""
      Dividing 2 words by 1 with a reciprocal, in base B = 2^8 (seed 0)
      Reached 14 of 30 events with 4 cases.
      Numbers are in hexadecimal, top word first. Words, digits and rows count up from 0.

      Case 1
        dividend   b6 00
        divisor    01
        quotient   b6 00
        remainder  00
        The divisor has one random word, shifted right by 7 bits.
        The quotient has a random top digit, then zeros.
        The dividend was worked out from those, with the largest remainder.
        * full_shift          the divisor's top word is 1, so both operands shift by 7 bits
        * shift_spills        the dividend gains the top word 0x5b
        * reciprocal_largest  the normalized divisor's head d is 0x80, so v is 0xff
        * unadjusted          digit 1: estimated 0xb6, which is right
        * lowered             digit 0: estimated 0x01, lowered to 0x00
        * zero_digit          digit 0: the digit is 0, and still has to be stored
        * zero_remainder      nothing is left over

      Case 2
        dividend   fe ff
        divisor    ff
        quotient   00 ff
        remainder  fe
        The divisor has all ones.
        The quotient has the largest top digit that fits, then digits of B - 1.
        The dividend was worked out from those, with the largest remainder.
        * no_shift           the divisor is already normalized
        * estimate_wraps     digit 0: estimated B, lowered to 0xff
        * lowered            digit 1: estimated 0x01, lowered to 0x00
        * largest_product    digit 0: B - 1 is multiplied by word 0 of the normalized divisor, which is B - 1 too
        * largest_remainder  a dividend that's 1 larger would divide exactly

      Case 3
        dividend   8b e6
        divisor    8d
        quotient   00 fe
        remainder  00
        The divisor has one word from B/2 to 5B/8.
        The quotient has the largest top digit that fits, then digits of B - 2.
        The dividend was worked out from those, with no remainder.
        * no_shift        the divisor is already normalized
        * lowered         digit 1: estimated 0x01, lowered to 0x00
        * raised          digit 0: estimated 0xfd, raised to 0xfe
        * raising_ties    digit 0: r and d are both 0x8d, so the digit is raised to 0xfe
        * zero_remainder  nothing is left over

      Case 4
        dividend   92 fc
        divisor    94
        quotient   00 fe
        remainder  24
        The divisor has one word from B/2 to 5B/8.
        The quotient has the largest top digit that fits, then digits of B - 2.
        The dividend was worked out from those, with a random remainder.
        * no_shift            the divisor is already normalized
        * lowered             digit 1: estimated 0x01, lowered to 0x00
        * lowered_and_raised  digit 0: estimated 0xfe, lowered to 0xfd, raised to 0xfe

      Reached
        no_shift            D1: the divisor's top bit is already set, so the shift is 0
        full_shift          D1: the divisor's top word is 1, so the shift is the largest there is
        shift_spills        D1: the shift moves bits of the dividend into a new top word
        reciprocal_largest  D3: the reciprocal v is B - 1, the largest there is
        estimate_wraps      D3: the estimate from the reciprocal is B, which doesn't fit in a word
        unadjusted          D3: the estimate is neither lowered nor raised, and no add-back follows
        lowered             D3: the estimate is lowered but not raised, and no add-back follows
        raised              D3: the estimate is raised but not lowered, and no add-back follows
        lowered_and_raised  D3: the estimate is lowered and then raised, and no add-back follows
        raising_ties        D3: the test for raising finds the rest r equal to the divisor's head d, and no add-back follows
        largest_product     D4: the digit B - 1 is multiplied by a divisor word of B - 1
        zero_digit          D5: a quotient digit is 0, below one that isn't
        zero_remainder      D8: the division is exact
        largest_remainder   D8: the remainder is one less than the divisor, and isn't 0

      Not reached
        reciprocal_zero        D3: the reciprocal v is 0
                               (impossible, since it needs a divisor of 2 or more words)
        reciprocal_drops_four  D3: the reciprocal v is 4 less than the divisor's top word alone would give
                               (impossible, since it needs a divisor of 2 or more words)
        reciprocal_ties        D3: working out v meets a tie in p >= d1, missing it would change a digit, and no add-back follows
                               (impossible, since it needs a divisor of 2 or more words)
        top_words_equal        D3: the top two words equal the divisor's head d, so the digit is B - 1, with no estimate
                               (impossible, since it needs a divisor of 3 or more words)
        lowering_ties          D3: the top word of the rest r equals the fraction f, the estimate is too high, and no add-back follows
                               (impossible, since it needs a divisor of 2 or more words)
        raising_nearly         D3: the test for raising finds r below d, with the same top word, and no add-back follows
                               (impossible, since it needs a divisor of 2 or more words)
        borrow_ripples         D4: word 0 borrows, and the rest, through the divisor's top word, only pass that on
                               (impossible, since it needs a divisor of 2 or more words)
        subtrahend_wraps       D4: below the divisor's top word, a product word of B - 1 meets a borrow
                               (impossible, since it needs a divisor of 3 or more words)
        add_back               D6: the estimate passes D3 but is too high, so the divisor is added back
                               (impossible, since it needs a divisor of 3 or more words)
        add_back_first         D6: the first digit to be worked out needs an add-back
                               (impossible, since it needs a divisor of 3 or more words)
        add_back_last          D6: the last digit needs an add-back, which gives the remainder
                               (impossible, since it needs a divisor of 3 or more words)
        add_back_to_zero       D6: an add-back lowers a digit from 1 to 0
                               (impossible, since it needs a divisor of 3 or more words)
        add_back_raised        D6: an estimate is raised in D3, and then needs an add-back
                               (impossible, since it needs a divisor of 3 or more words)
        add_back_twice         D6: two digits in a row need an add-back
                               (impossible, since it needs a divisor of 3 or more words)
        add_back_ripples       D6: word 0 carries, and the rest, below the divisor's top word, only pass that on
                               (impossible, since it needs a divisor of 3 or more words)
        addend_wraps           D6: below the divisor's top word, one of its words is B - 1 and meets a carry
                               (impossible, since it needs a divisor of 3 or more words)
      """)
  })
}

test "the title writes both lengths in the same way" with scenarios {
  with_tool(() => {
    expect run_command("divide 1000 1000 -w 2").stdout.lines()[0]
      == "Dividing 1,000 words by 1,000 with Knuth's Algorithm D, in base B = 2^2 (seed 0)"
  })
}

test "a multiplier may be the longer operand" with scenarios {
  with_tool(() => {
    lines = run_command("multiply 3 5 -w 16 --seed 4").stdout.lines().map(line => "{line}")
    expect lines[0]
      == "Multiplying 3 words by 5 with Knuth's Algorithm M, in base B = 2^16 (seed 4)"
    expect lines[1].starts_with("Reached 8 of 8 events")
    expect lines[5..8].map(line => line.words().count() - 1) == [3, 5, 8]
  })
}

test "the text and the JSON say so just if the search is for a reciprocal" with scenarios {
  with_tool(() => {
    expect run_command("divide 5 3 --reciprocal").stdout.starts_with("""
      Dividing 5 words by 3 with a reciprocal, in base B = 2^64 (seed 0)
      Reached 30 of 30 events
      """)
    expect run_command("divide 1 1 --reciprocal --json").stdout
      .starts_with(`{"operation":"divide","algorithm":"reciprocal","width":64,`)
    expect run_command("divide 1 1 --json").stdout.starts_with(`{"operation":"divide","width":64,`)
  })
}

test "each case of the search for that seed is printed, with how it was built" with scenarios {
  with_tool(() => {
    outcome = search.run(Shape { operation: :divide, width: 16, first: 5, second: 3 }, 9)
    printed = run_command("divide 5 3 -w 16 --seed 9").stdout
      .lines()
      .filter(line => line.starts_with("  The "))
      .map(line => line.trim())
    expect printed.join("\n") == outcome.cases.map(case => case.construction).join("\n")
  })
}

test "a divisor of one word isn't said to have more" with scenarios {
  with_tool(() => {
    lines = run_command("divide 3 1 -w 8").stdout.lines().map(line => "{line.trim()}")
    expect lines.filter(line => line.starts_with("The divisor") and line.contains("then")) == []
  })
}

test "the text names just the events that weren't reached, with the reason" with scenarios {
  with_tool(() => {
    (_, some(missed)) =
      run_command("divide 4 3").stdout.cut_text("Not reached\n") else panic("nothing was missed")
    expect missed.lines() == [
      "  add_back_twice  D6: two digits in a row need an add-back",
      "                  (impossible, since it needs a dividend of 5 or more words)",
    ]

    expect run_command("divide 3 3 -w 1").stdout.contains("(not found, though it may be possible)")
    expect not run_command("divide 5 3").stdout.contains("Not reached")
  })
}

test "an event that narrower words reach isn't said to need longer operands" with scenarios {
  with_tool(() => {
    expect run_command("divide 1 1 -w 1").stdout.contains("* largest_product")
    expect run_command("divide 1 1 -w 8").stdout
      .contains("it needs a longer dividend, operands of 4 or more words, or words of 1 bit)")
  })
}

// A search's JSON

test "JSON is one line, with the shape, the cases and the events missed" with scenarios {
  with_tool(() => {
    pieces: List<Text> = [
      `{"operation":"multiply","width":8,"lengths":[2,1],"seed":0,"cases":[`,
      `{"numbers":{"multiplicand":{"hex":"0x128","words":["0x28","0x01"]},`,
      `"multiplier":{"hex":"0xdd","words":["0xdd"]},`,
      `"product":{"hex":"0xff88","words":["0x88","0xff","0x00"]}},`,
      `"construction":"The multiplier has one random word. The multiplicand was worked out so that the product falls just short of a round number.","events":[`,
      `{"event":"row_nearly_ripples",`,
      `"meaning":"M4: in a row, a carry makes each word above the lowest B - 1",`,
      `"detail":"row 0: one more carry out of word 0 would ripple through word 1"},`,
      `{"event":"short_product","meaning":"M6: the product's top word is 0",`,
      `"detail":"the product is a word shorter than its room"}]},`,
      `{"numbers":{"multiplicand":{"hex":"0xaa4a","words":["0x4a","0xaa"]},`,
      `"multiplier":{"hex":"0xe0","words":["0xe0"]},`,
      `"product":{"hex":"0x9500c0","words":["0xc0","0x00","0x95"]}},`,
      `"construction":"The multiplier has one random word. The multiplicand was worked out so that the first row just reaches a round number.","events":[`,
      `{"event":"first_row_ripples",`,
      `"meaning":"M4: in the first row, a carry zeroes each word above the lowest",`,
      `"detail":"row 0: word 0's carry ripples through word 1, and 0x95 comes out of the top"}]}],`,
      `"unreached":[{"event":"zero_word",`,
      `"meaning":"M2: a word of the multiplier is 0, so its row is skipped",`,
      `"impossible":true,"reason":"impossible, since it needs a multiplier of 2 or more words"},`,
      `{"event":"double_carry",`,
      `"meaning":"M4: adding the running total and the carry to a product carries twice",`,
      `"impossible":true,"reason":"impossible, since it needs a multiplier of 2 or more words"},`,
      `{"event":"largest_step",`,
      `"meaning":"M4: a step's sum is B^2 - 1, which fills both of its words",`,
      `"impossible":true,"reason":"impossible, since it needs a multiplicand of 3 or more words"},`,
      `{"event":"last_row_ripples",`,
      `"meaning":"M4: in the last of several rows, a carry zeroes each word above the lowest",`,
      `"impossible":true,"reason":"impossible, since it needs a multiplier of 2 or more words"},`,
      `{"event":"largest_carry","meaning":"M5: a row ends with a carry of B - 1",`,
      `"impossible":true,"reason":"impossible, since it needs a multiplier of 2 or more words"}]}`,
    ]

    expect run_command("multiply 2 1 -w 8 --json") == only_prints(pieces.join(""))
  })
}

test "JSON has each number whole and in words" with scenarios {
  with_tool(() => {
    document = json.parse(run_command("multiply 1 1 -w 1 --json").stdout)
    case = document.at("cases").item(0)
    expect case.at("numbers").at("product").json() == `{"hex":"0x1","words":["0x1","0x0"]}`
    expect case.at("events").item(0).at("event").text() == "short_product"

    missed = document.at("unreached").item(0)
    expect missed.at("event").text() == "zero_word" and missed.at("impossible").bool()
  })
}

test "JSON doesn't call an event impossible if it was only not found" with scenarios {
  with_tool(() => {
    missed = json.parse(run_command("divide 3 3 -w 1 --json").stdout).at("unreached")
    (ruled_out, not_found) = (missed.item(0), missed.item(5))
    expect ruled_out.at("event").text() == "shift_spills" and ruled_out.at("impossible").bool()
    expect not_found.at("event").text() == "rest_overflows"
      and not not_found.at("impossible").bool()
  })
}

// A search's lines

test "--lines prints each division on a line, and nothing else" with scenarios {
  with_tool(() => {
    expect run_command("divide 5 3 -w 8 --lines") == only_prints("""
      0x101feee000 0x101fff 0xfffe 0x101ffe add_back,add_back_first,add_back_from_base,add_back_last,add_back_to_zero,addend_wraps,borrow_ripples,estimate_above_base,estimate_base,largest_product,largest_remainder,rest_overflows,subtrahend_wraps
      0xff1f3e28f0 0x12788 0xdcfefe 0x0 base_corrected_twice,estimate_base,full_shift,one_correction,rest_overflows,shift_spills,test_ties,two_corrections,zero_remainder
      0xff817d0000 0x8000ff 0x1fefe 0x8000fe add_back,add_back_last,add_back_ripples,add_back_twice,borrow_ripples,largest_product,largest_remainder,no_shift
      0x409ff0376 0x407f7 0x10080 0x407f6 add_back,add_back_corrected,add_back_last,borrow_ripples,largest_remainder,one_correction,zero_digit
      """)
  })
}

test "--lines prints the divisions for a reciprocal in the same way" with scenarios {
  with_tool(() => {
    expect run_command("divide 5 3 -w 16 --seed 3 --reciprocal --lines") == only_prints("""
      0x1fffe00010000fffe 0x1ffffffff 0xffff0000 0x1fffffffe add_back,add_back_last,add_back_to_zero,addend_wraps,borrow_ripples,estimate_wraps,full_shift,largest_product,largest_remainder,lowered,lowering_ties,raising_nearly,reciprocal_zero,subtrahend_wraps,zero_digit
      0x800000007ffeffff0001 0x80000000ffff 0xffffffff 0x0 add_back,add_back_first,add_back_ripples,add_back_to_zero,borrow_ripples,largest_product,no_shift,reciprocal_largest,top_words_equal,unadjusted,zero_remainder
      0xffff9c00000100a00000 0x100a00000 0xff6000000001 0x0 full_shift,lowered,raised,raising_ties,shift_spills,unadjusted,zero_digit,zero_remainder
      0x973d360ae33b31b6152c 0x81daffffffff 0x12a27fbb5 0x5a655bde10e1 lowered,no_shift,reciprocal_drops_four,subtrahend_wraps,unadjusted
      0xa4bb4cac69db0e96ffff 0xa4bbf1690000 0xfffefffe 0xa4bbf168ffff largest_remainder,lowered,no_shift,raising_nearly,reciprocal_ties
      0x82741c1bc0c3d5b8e2a4 0x82749e914d7c 0xfffefffe 0x16c260577d9c lowered,lowered_and_raised,no_shift,raising_nearly
      0x9ea3dd28467023509f1d 0x9ea47bcd60e2 0xfffefffe 0x9ea47bcd60e1 add_back,add_back_last,add_back_raised,borrow_ripples,largest_remainder,lowered,no_shift,raising_nearly,unadjusted
      0xffff80017ffd00000000 0x80000000ffff 0x1fffefffe 0x80000000fffe add_back,add_back_last,add_back_ripples,add_back_twice,borrow_ripples,largest_product,largest_remainder,no_shift,reciprocal_largest,unadjusted
      """)
  })
}

test "--lines prints each multiplication on a line, and nothing else" with scenarios {
  with_tool(() => {
    expect run_command("multiply 3 2 -w 30 --lines") == only_prints("""
      0x3ffffffffffffffffffffff 0xfffffffffffffff 0x3ffffffffffffffbfffffff000000000000001 largest_carry,largest_step,row_nearly_ripples
      0x3518666b8f56170bcc26aec 0xe629e6306730690 0x2fbc9cab0000000000000007e5cef24be1acc0 double_carry,last_row_ripples
      0x1000000000000001 0x40000000 0x40000000000000040000000 short_product,zero_word
      0x27242f2d5e0c135eaa8a761 0xc91c45da9316824 0x1ebfbbadf3d263a00daa39aeb065ed9647f1a4 first_row_ripples
      """)
  })
}

test "--lines names the events that weren't reached on standard error" with scenarios {
  with_tool(() => {
    result = run_command("divide 4 3 --lines")
    expect result.exit_code == 0 and result.stdout.lines().all(line => line.starts_with("0x"))
    expect result.stderr
      == "rarecarry: add_back_twice wasn't reached "
        + "(impossible, since it needs a dividend of 5 or more words)\n"

    expect run_command("divide 3 3 -w 1 --lines").stderr
      .contains("rarecarry: rest_overflows wasn't reached (not found, though it may be possible)\n")
  })
}

test "--lines still prints just the cases if an event is impossible" with scenarios {
  with_tool(() => {
    result = run_command("divide 2 2 -w 16 --reciprocal --lines")
    expect result.exit_code == 0 and result.stderr.contains("top_words_equal wasn't reached")
    expect result.stdout == """
      0x46ffffb8 0xffffff 0x46 0xfffffe borrow_ripples,largest_remainder,lowered,lowering_ties,raising_nearly,reciprocal_zero,shift_spills
      0xffff76e0 0x11c34 0xe698 0x0 full_shift,raised,raising_ties,shift_spills,zero_remainder
      0xadefc851 0x894bffff 0x1 0x24a3c852 no_shift,reciprocal_drops_four,unadjusted
      0x5b86697f 0x80000000 0x0 0x5b86697f lowered,no_shift,reciprocal_largest
      0x5d7825f6 0x2c003 0x21fc 0x2c002 largest_remainder,lowered,raising_nearly,reciprocal_ties,shift_spills
      0xffffe5ff 0x10d83 0xf32a 0x5581 full_shift,lowered_and_raised,shift_spills

      """
  })
}

test "--lines still prints just the cases if an event isn't found" with scenarios {
  with_tool(() => {
    result = run_command("divide 3 3 -w 1 --lines")
    expect result.exit_code == 0 and result.stderr.contains("rest_overflows wasn't reached")
    expect result.stdout == """
      0x6 0x7 0x0 0x6 add_back,add_back_first,add_back_last,add_back_to_zero,addend_wraps,borrow_ripples,full_shift,largest_product,largest_remainder,no_shift,subtrahend_wraps
      0x7 0x7 0x1 0x0 full_shift,largest_product,no_shift,test_ties,zero_remainder
      0x5 0x7 0x0 0x5 full_shift,no_shift,one_correction
      0x4 0x5 0x0 0x4 add_back,add_back_first,add_back_last,add_back_ripples,add_back_to_zero,borrow_ripples,full_shift,largest_product,largest_remainder,no_shift

      """
  })
}

test "without --lines, a missed event puts nothing on standard error" with scenarios {
  with_tool(() => {
    expect run_command("divide 4 3").stderr == "" and run_command("divide 4 3 --json").stderr == ""
  })
}

// The events command

test "events prints a division's answer, and its events in alphabetical order" with scenarios {
  with_tool(() => {
    expect run_command("events 0xa63480005711bf50d334 0xa6348000e7f0 -w 16") == prints_answer(
      "0xffffffff",
      "0x15563f51bb24",
      "add_back add_back_first add_back_to_zero borrow_ripples estimate_base no_shift rest_overflows",
    )
  })
}

test "events follows the reciprocal step if it's asked to" with scenarios {
  with_tool(() => {
    expect run_command("events 0b 7 -w 8 --reciprocal")
      == prints_answer("0x1", "0x4", "lowered shift_spills")
    expect run_command("events 0x82e3c317af2dc705fa3879d0a1a471f2 0x82e3c317af2dc707 --reciprocal")
      == prints_answer(
        "0xfffffffffffffffe",
        "0x0",
        "lowered no_shift raised raising_ties zero_remainder",
      )
    expect run_command("events 0041EC6370 81D181 -w 8 --reciprocal") == prints_answer(
      "0x81",
      "0x81d16f",
      "add_back add_back_last add_back_raised borrow_ripples lowered no_shift reciprocal_drops_four",
    )
    expect run_command("events 0xa63480005711bf50d334 0xa6348000e7f0 -w 16 --reciprocal")
      == prints_answer(
        "0xffffffff",
        "0x15563f51bb24",
        "add_back add_back_first add_back_to_zero borrow_ripples lowered_and_raised no_shift top_words_equal",
      )
    expect run_command(
      "events 0xffffffff2322ad5978b65cc1 0xffffffff7fffffff -w 32 --reciprocal --json"
    ).stdout
      == `{"quotient":"0xffffffff","remainder":"0xa322ad59f8b65cc0","events":["estimate_wraps",`
        + `"largest_product","lowered","lowering_ties","no_shift","raising_nearly","reciprocal_zero"]}`
        + "\n"
  })
}

test "events --json has the answer and the events" with scenarios {
  with_tool(() => {
    expect run_command("events 0b 7 -w 8 --json").stdout
      == `{"quotient":"0x1","remainder":"0x4","events":["shift_spills"]}` + "\n"
  })
}

test "events --lines prints its division in the same form, with - for no events" with scenarios {
  with_tool(() => {
    expect run_command("events 0b 7 -w 8 --reciprocal --lines")
      == only_prints("0xb 0x7 0x1 0x4 lowered,shift_spills")
    expect run_command("events 0X0041EC6370 81D181 -w 8 --reciprocal --lines") == only_prints("""
      0x41ec6370 0x81d181 0x81 0x81d16f add_back,add_back_last,add_back_raised,borrow_ripples,lowered,no_shift,reciprocal_drops_four
      """)
    expect run_command(
      "events 0xfffffffffffffffffffffffffffffffffffffffffffffffe000000000000000000000000000000000000000000000001 0xffffffffffffffffffffffffffffffffffffffffffffffff -w 64 --reciprocal --lines"
    )
      == only_prints("""
        0xfffffffffffffffffffffffffffffffffffffffffffffffe000000000000000000000000000000000000000000000001 0xffffffffffffffffffffffffffffffffffffffffffffffff 0xffffffffffffffffffffffffffffffffffffffffffffffff 0x0 add_back,add_back_first,add_back_to_zero,addend_wraps,borrow_ripples,estimate_wraps,largest_product,lowered,no_shift,raising_nearly,reciprocal_zero,subtrahend_wraps,top_words_equal,unadjusted,zero_remainder
        """)
    expect run_command("events 7 5 -w 8 --lines") == only_prints("0x7 0x5 0x1 0x2 -")
    expect run_command("events 3 7 --lines") == only_prints("0x3 0x7 0x0 0x3 -")
  })
}

test "a division may have no events, and a quotient of 0" with scenarios {
  with_tool(() => {
    expect run_command("events 3 7") == only_prints("quotient 0x0\nremainder 0x3\nevents")
    expect run_command("events 3 7 --json").stdout
      == `{"quotient":"0x0","remainder":"0x3","events":[]}` + "\n"
  })
}

test "an operand's case, prefix and leading zeros change nothing, nor does the seed"
    with scenarios {
  with_tool(() => {
    arguments = each("ab0 ab", "0xAB0 0XaB", "00000ab0 0x00000000ab", "ab0 ab --seed 5")
    expect run_command("events {arguments} -w 8")
      == prints_answer("0x10", "0x0", "no_shift zero_remainder")
  })
}

// Particular events

test "with words of 1 bit, a division has full_shift beside no_shift" with scenarios {
  with_tool(() => {
    expect run_command("events 0x5 0x3 -w 1") == prints_answer(
      "0x1",
      "0x2",
      "estimate_base full_shift largest_product largest_remainder no_shift one_correction",
    )
    expect run_command("divide 1 1 -w 1 --reciprocal --lines").stdout
      == "0x1 0x1 0x1 0x0 "
        + "full_shift,largest_product,no_shift,reciprocal_largest,unadjusted,zero_remainder\n"
  })
}

test "reciprocal_ties is listed just where missing the tie would change a digit" with scenarios {
  with_tool(() => {
    expect run_command("events 0xd3fc7e5b1e7f 0xe29fe5cf -w 16 --reciprocal")
      == prints_answer("0xef76", "0xc11af015", "lowered no_shift reciprocal_ties")
    expect run_command(
      "events 0x9ed2aa0cffd21f09ec08693c7401f5ce2425d75a4b78dc3d6baf71d7d8407b1a 0x6fbe62ec379f812077e7838bc07400a00785cba9131a78 -w 64 --reciprocal --lines"
    )
      == only_prints("""
        0x9ed2aa0cffd21f09ec08693c7401f5ce2425d75a4b78dc3d6baf71d7d8407b1a 0x6fbe62ec379f812077e7838bc07400a00785cba9131a78 0x16bdb3ff1dc9cea960c 0x573b86da50c3f44f28146a10200158a7e1f0836828ed7a lowered,reciprocal_ties,shift_spills
        """)

    // Here the digit would be the same, there's no reciprocal, and there's an add-back.
    expect run_command("events 0x53fc7e5b1e7f 0xe29fe5cf -w 16 --reciprocal")
      == prints_answer("0x5edf", "0x5eafed2e", "lowered no_shift")
    expect run_command("events 0xd3fc7e5b1e7f 0xe29fe5cf -w 16")
      == prints_answer("0xef76", "0xc11af015", "no_shift one_correction rest_overflows")
    expect run_command("events 0x7f19147c 0x9af040 -w 8 --reciprocal --json").stdout
      == `{"quotient":"0xd1","remainder":"0x9af03c","events":["add_back","add_back_last",`
        + `"borrow_ripples","lowered","no_shift"]}`
        + "\n"
  })
}

test "reciprocal_ties is named where it's missed" with scenarios {
  with_tool(() => {
    result = run_command("divide 1 1 -w 1 --reciprocal --lines")
    expect result.exit_code == 0
    expect result.stderr.contains(
      "reciprocal_ties wasn't reached (impossible, since it needs a divisor of 2 or more words)"
    )
    expect run_command("divide 5 3 -w 3 --reciprocal --lines").stderr.contains(
      "reciprocal_ties wasn't reached (impossible, since it needs words of 4 or more bits)"
    )
  })
}

// Refusals

test "a wrong command line is refused" with scenarios {
  with_tool(() => {
    expect run_command("divide 2 3") == refusal("the dividend can't be shorter than the divisor")
    expect run_command("divide 2 0") == refusal("DIVISOR-WORDS must be 1 to 1000000000")
    expect run_command("divide 3 2 -w 0") == refusal("--width: must be 1 to 64")
    expect run_command("divide 3 2 -w 65") == refusal("--width: must be 1 to 64")
    expect run_command("multiply 3 2 --reciprocal") == refusal("--reciprocal is only for division")
    expect run_command("") == refusal("a command is needed")

    expect run_command("divide 2 3 --lines")
      == refusal("the dividend can't be shorter than the divisor")
    expect run_command("multiply 3 2 --reciprocal --lines")
      == refusal("--reciprocal is only for division")
  })
}

test "--lines can't be used with --json" with scenarios {
  with_tool(() => {
    for command in ["divide 5 3", "multiply 3 2", "events 7 5"] {
      expect run_command("{command} --lines --json")
        == refusal("--lines and --json can't be used together")
    }
  })
}

const malformed_operands: List<Text> = [
  "0x", "g", "0x1g", "-5", "+5", "1_0", "0x0x5", "0x-5", "1.0", "é", "''", "'1 0'",
]

test "events refuses operands that it can't divide" with scenarios {
  with_tool(() => {
    for malformed in malformed_operands {
      expect run_command("events {malformed} 7")
        == refusal("the dividend isn't a hexadecimal number")
      expect run_command("events 1 {malformed}")
        == refusal("the divisor isn't a hexadecimal number")
    }

    expect run_command("events 00 1") == refusal("the dividend can't be zero")
    expect run_command("events 0x1234 0x0") == refusal("the divisor can't be zero")
    expect run_command("events 0xff 0x100 -w 8")
      == refusal("the dividend can't have fewer words than the divisor")
    expect run_command("events 0x1234 0x0 --reciprocal") == refusal("the divisor can't be zero")
    expect run_command("events 7 0 --lines") == refusal("the divisor can't be zero")
  })
}

// The help, and lost output

test "the help describes --lines" with scenarios {
  with_tool(() => {
    help = run_command(each("--help", "divide --help", "multiply --help", "events --help")).stdout
    expect help.lines().any(line => line.contains("--lines") and line.contains("one line for each"))
  })
}

test "a reader that goes away ends the tool with 141" with scenarios {
  with_tool(() => {
    process = start_command("divide 3 2")
    process.close_output()
    expect process.wait_for_exit(1m) == 141
  })
}
