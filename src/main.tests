// These tests run the real main on a simulated machine.
import json
import server/scenarios { CommandResult, run_command, start_command }

fn with_tool(scene: fn()) { scenarios.run(main, autostart: false, scene) }

fn refusal(message: Str) -> CommandResult {
  CommandResult { exit_code: 2, stderr: "rarecarry: {message} (see --help)\n" }
}

test "the only division of one bit by another" with scenarios {
  with_tool(() => {
    result = run_command("divide 1 1 --width 1")
    expect result.exit_code == 0 and result.stderr == ""
    expect result.stdout.starts_with("""
      Dividing 1 word by 1 with Knuth's Algorithm D, in base B = 2^1 (seed 0)
      Reached 4 of 25 events with 1 case.
      Numbers are in hexadecimal, top word first. Words, digits and rows count up from 0.

      Case 1
        dividend   1
        divisor    1
        quotient   1
        remainder  0
      """)
  })
}

test "events that weren't reached are named, with the reason" with scenarios {
  with_tool(() => {
    (_, some(missed)) =
      run_command("divide 4 3").stdout.cut_text("Not reached\n") else panic("nothing was missed")
    expect missed.lines() == [
      "  add_back_twice  D6: two digits in a row need an add-back",
      "                  (impossible, since it needs a dividend of 5 or more words)",
    ]

    expect run_command("divide 3 3 -w 1").stdout.contains("(not found, though it may be possible)")
    expect not run_command("divide 5 3").stdout.contains("Not reached")
  })
}

test "a multiplier may be the longer operand" with scenarios {
  with_tool(() => {
    lines = run_command("multiply 3 5 -w 16 --seed 4").stdout.lines().map(line => "{line}")
    expect lines[0]
      == "Multiplying 3 words by 5 with Knuth's Algorithm M, in base B = 2^16 (seed 4)"
    expect lines[1].starts_with("Reached 8 of 8 events")
    expect lines[5..8].map(line => line.words().count() - 1) == [3, 5, 8]
  })
}

test "the title writes both lengths in the same way" with scenarios {
  with_tool(() => {
    expect run_command("divide 1000 1000 -w 2").stdout.lines()[0]
      == "Dividing 1,000 words by 1,000 with Knuth's Algorithm D, in base B = 2^2 (seed 0)"
  })
}

test "JSON has each number whole and in words" with scenarios {
  with_tool(() => {
    document = json.parse(run_command("multiply 1 1 -w 1 --json").stdout)
    case = document.at("cases").item(0)
    expect case.at("numbers").at("product").json() == `{"hex":"0x1","words":["0x1","0x0"]}`
    expect case.at("events").item(0).at("event").text() == "short_product"

    missed = document.at("unreached").item(0)
    expect missed.at("event").text() == "zero_word" and missed.at("impossible").bool()
  })
}

test "JSON doesn't call an event impossible if it was only not found" with scenarios {
  with_tool(() => {
    missed = json.parse(run_command("divide 3 3 -w 1 --json").stdout).at("unreached")
    (ruled_out, not_found) = (missed.item(0), missed.item(5))
    expect ruled_out.at("event").text() == "shift_spills" and ruled_out.at("impossible").bool()
    expect not_found.at("event").text() == "rest_overflows"
      and not not_found.at("impossible").bool()
  })
}

test "each case of the search for that seed is printed, with how it was built" with scenarios {
  with_tool(() => {
    outcome = search.run(Shape { operation: :divide, width: 16, first: 5, second: 3 }, 9)
    printed = run_command("divide 5 3 -w 16 --seed 9").stdout
      .lines()
      .filter(line => line.starts_with("  The "))
      .map(line => line.trim())
    expect printed.join("\n") == outcome.cases.map(case => case.origin).join("\n")
  })
}

test "a divisor of one word isn't said to have more" with scenarios {
  with_tool(() => {
    lines = run_command("divide 3 1 -w 8").stdout.lines().map(line => "{line.trim()}")
    expect lines.filter(line => line.starts_with("The divisor") and line.contains("then")) == []
  })
}

test "an event that narrower words reach isn't said to need longer operands" with scenarios {
  with_tool(() => {
    expect run_command("divide 1 1 -w 1").stdout.contains("* largest_product")
    expect run_command("divide 1 1 -w 8").stdout
      .contains("it needs a longer dividend, operands of 4 or more words, or words of 1 bit)")
  })
}

test "a report says so if it's for a reciprocal" with scenarios {
  with_tool(() => {
    expect run_command("divide 5 3 --reciprocal").stdout.starts_with("""
      Dividing 5 words by 3 with a reciprocal, in base B = 2^64 (seed 0)
      Reached 30 of 30 events
      """)
    expect run_command("divide 1 1 --reciprocal --json").stdout
      .starts_with(`{"operation":"divide","algorithm":"reciprocal","width":64,`)
    expect run_command("divide 1 1 --json").stdout.starts_with(`{"operation":"divide","width":64,`)
  })
}

test "a wrong command line is refused" with scenarios {
  with_tool(() => {
    expect run_command("divide 2 3") == refusal("the dividend can't be shorter than the divisor")
    expect run_command("divide 2 0") == refusal("DIVISOR-WORDS must be 1 to 1000000000")
    expect run_command("divide 3 2 -w 0") == refusal("--width: must be 1 to 64")
    expect run_command("divide 3 2 -w 65") == refusal("--width: must be 1 to 64")
    expect run_command("multiply 3 2 --reciprocal") == refusal("--reciprocal is only for division")
    expect run_command("") == refusal("a command is needed")
  })
}

fn printed(quotient: Str, remainder: Str, events: Str) -> CommandResult {
  CommandResult { stdout: "quotient {quotient}\nremainder {remainder}\nevents {events}\n" }
}

test "events prints a division's answer, and its events in alphabetical order" with scenarios {
  with_tool(() => {
    expect run_command("events 0xa63480005711bf50d334 0xa6348000e7f0 -w 16") == printed(
      "0xffffffff",
      "0x15563f51bb24",
      "add_back add_back_first add_back_to_zero borrow_ripples estimate_base no_shift rest_overflows",
    )
    expect run_command("events 0b 7 -w 8 --json").stdout
      == `{"quotient":"0x1","remainder":"0x4","events":["shift_spills"]}` + "\n"
  })
}

test "events follows the reciprocal step if it's asked to" with scenarios {
  with_tool(() => {
    expect run_command("events 0b 7 -w 8 --reciprocal")
      == printed("0x1", "0x4", "lowered shift_spills")
    expect run_command("events 0x82e3c317af2dc705fa3879d0a1a471f2 0x82e3c317af2dc707 --reciprocal")
      == printed("0xfffffffffffffffe", "0x0", "lowered no_shift raised raising_ties zero_remainder")
    expect run_command("events 0041EC6370 81D181 -w 8 --reciprocal") == printed(
      "0x81",
      "0x81d16f",
      "add_back add_back_last add_back_raised borrow_ripples lowered no_shift reciprocal_drops_four",
    )
    expect run_command("events 0xa63480005711bf50d334 0xa6348000e7f0 -w 16 --reciprocal")
      == printed(
        "0xffffffff",
        "0x15563f51bb24",
        "add_back add_back_first add_back_to_zero borrow_ripples lowered_and_raised no_shift top_words_equal",
      )
    expect run_command(
      "events 0xffffffff2322ad5978b65cc1 0xffffffff7fffffff -w 32 --reciprocal --json"
    ).stdout
      == `{"quotient":"0xffffffff","remainder":"0xa322ad59f8b65cc0","events":["estimate_wraps",`
        + `"largest_product","lowered","lowering_ties","no_shift","raising_nearly","reciprocal_zero"]}`
        + "\n"
    expect run_command("events 0x1234 0x0 --reciprocal") == refusal("the divisor can't be zero")
  })
}

test "with words of 1 bit, a division has full_shift beside no_shift" with scenarios {
  with_tool(() => {
    expect run_command("events 0x5 0x3 -w 1") == printed(
      "0x1",
      "0x2",
      "estimate_base full_shift largest_product largest_remainder no_shift one_correction",
    )
    expect run_command("divide 1 1 -w 1 --reciprocal --lines").stdout
      == "0x1 0x1 0x1 0x0 "
        + "full_shift,largest_product,no_shift,reciprocal_largest,unadjusted,zero_remainder\n"
  })
}

test "a division may have no events, and a quotient of 0" with scenarios {
  with_tool(() => {
    expect run_command("events 3 7").stdout == "quotient 0x0\nremainder 0x3\nevents\n"
    expect run_command("events 3 7 --json").stdout
      == `{"quotient":"0x0","remainder":"0x3","events":[]}` + "\n"
  })
}

test "an operand's case, prefix and leading zeros change nothing, nor does the seed"
    with scenarios {
  with_tool(() => {
    arguments = each("ab0 ab", "0xAB0 0XaB", "00000ab0 0x00000000ab", "ab0 ab --seed 5")
    expect run_command("events {arguments} -w 8")
      == printed("0x10", "0x0", "no_shift zero_remainder")
  })
}

test "events refuses operands that it can't divide" with scenarios {
  with_tool(() => {
    for malformed in ["0x", "g", "-5", "+5", "1_0", "0x0x5", "0x-5", "1.0", "é", "''", "'1 0'"] {
      expect run_command("events {malformed} 1")
        == refusal("the dividend isn't a hexadecimal number")
      expect run_command("events 1 {malformed}")
        == refusal("the divisor isn't a hexadecimal number")
    }

    expect run_command("events 00 1") == refusal("the dividend can't be zero")
    expect run_command("events 0x1234 0x0") == refusal("the divisor can't be zero")
    expect run_command("events 0xff 0x100 -w 8")
      == refusal("the dividend can't have fewer words than the divisor")
  })
}

fn only_prints(lines: Str) -> CommandResult { CommandResult { stdout: "{lines}\n" } }

test "--lines prints each division on a line, and nothing else" with scenarios {
  with_tool(() => {
    expect run_command("divide 5 3 -w 8 --lines") == only_prints("""
      0x101feee000 0x101fff 0xfffe 0x101ffe add_back,add_back_first,add_back_from_base,add_back_last,add_back_to_zero,addend_wraps,borrow_ripples,estimate_above_base,estimate_base,largest_product,largest_remainder,rest_overflows,subtrahend_wraps
      0xff1f3e28f0 0x12788 0xdcfefe 0x0 base_corrected_twice,estimate_base,full_shift,one_correction,rest_overflows,shift_spills,test_ties,two_corrections,zero_remainder
      0xff817d0000 0x8000ff 0x1fefe 0x8000fe add_back,add_back_last,add_back_ripples,add_back_twice,borrow_ripples,largest_product,largest_remainder,no_shift
      0x409ff0376 0x407f7 0x10080 0x407f6 add_back,add_back_corrected,add_back_last,borrow_ripples,largest_remainder,one_correction,zero_digit
      """)
    expect run_command(
      "events 0xfffffffffffffffffffffffffffffffffffffffffffffffe000000000000000000000000000000000000000000000001 0xffffffffffffffffffffffffffffffffffffffffffffffff -w 64 --reciprocal --lines"
    )
      == only_prints("""
        0xfffffffffffffffffffffffffffffffffffffffffffffffe000000000000000000000000000000000000000000000001 0xffffffffffffffffffffffffffffffffffffffffffffffff 0xffffffffffffffffffffffffffffffffffffffffffffffff 0x0 add_back,add_back_first,add_back_to_zero,addend_wraps,borrow_ripples,estimate_wraps,largest_product,lowered,no_shift,raising_nearly,reciprocal_zero,subtrahend_wraps,top_words_equal,unadjusted,zero_remainder
        """)
  })
}

test "--lines prints each multiplication on a line, and nothing else" with scenarios {
  with_tool(() => {
    expect run_command("multiply 3 2 -w 30 --lines") == only_prints("""
      0x3ffffffffffffffffffffff 0xfffffffffffffff 0x3ffffffffffffffbfffffff000000000000001 largest_carry,largest_step,row_nearly_ripples
      0x3518666b8f56170bcc26aec 0xe629e6306730690 0x2fbc9cab0000000000000007e5cef24be1acc0 double_carry,last_row_ripples
      0x1000000000000001 0x40000000 0x40000000000000040000000 short_product,zero_word
      0x27242f2d5e0c135eaa8a761 0xc91c45da9316824 0x1ebfbbadf3d263a00daa39aeb065ed9647f1a4 first_row_ripples
      """)
  })
}

test "events --lines prints its division in the same form, with - for no events" with scenarios {
  with_tool(() => {
    expect run_command("events 0b 7 -w 8 --reciprocal --lines")
      == only_prints("0xb 0x7 0x1 0x4 lowered,shift_spills")
    expect run_command("events 0X0041EC6370 81D181 -w 8 --reciprocal --lines") == only_prints("""
      0x41ec6370 0x81d181 0x81 0x81d16f add_back,add_back_last,add_back_raised,borrow_ripples,lowered,no_shift,reciprocal_drops_four
      """)
    expect run_command("events 7 5 -w 8 --lines") == only_prints("0x7 0x5 0x1 0x2 -")
    expect run_command("events 3 7 --lines") == only_prints("0x3 0x7 0x0 0x3 -")
  })
}

test "reciprocal_ties is listed just where missing the tie would change a digit" with scenarios {
  with_tool(() => {
    expect run_command("events 0xd3fc7e5b1e7f 0xe29fe5cf -w 16 --reciprocal")
      == printed("0xef76", "0xc11af015", "lowered no_shift reciprocal_ties")
    expect run_command(
      "events 0x9ed2aa0cffd21f09ec08693c7401f5ce2425d75a4b78dc3d6baf71d7d8407b1a 0x6fbe62ec379f812077e7838bc07400a00785cba9131a78 -w 64 --reciprocal --lines"
    )
      == only_prints("""
        0x9ed2aa0cffd21f09ec08693c7401f5ce2425d75a4b78dc3d6baf71d7d8407b1a 0x6fbe62ec379f812077e7838bc07400a00785cba9131a78 0x16bdb3ff1dc9cea960c 0x573b86da50c3f44f28146a10200158a7e1f0836828ed7a lowered,reciprocal_ties,shift_spills
        """)

    // Here the digit would be the same, there's no reciprocal, and there's an add-back.
    expect run_command("events 0x53fc7e5b1e7f 0xe29fe5cf -w 16 --reciprocal")
      == printed("0x5edf", "0x5eafed2e", "lowered no_shift")
    expect run_command("events 0xd3fc7e5b1e7f 0xe29fe5cf -w 16")
      == printed("0xef76", "0xc11af015", "no_shift one_correction rest_overflows")
    expect run_command("events 0x7f19147c 0x9af040 -w 8 --reciprocal --json").stdout
      == `{"quotient":"0xd1","remainder":"0x9af03c","events":["add_back","add_back_last",`
        + `"borrow_ripples","lowered","no_shift"]}`
        + "\n"
  })
}

test "reciprocal_ties is named where it's missed" with scenarios {
  with_tool(() => {
    result = run_command("divide 1 1 -w 1 --reciprocal --lines")
    expect result.exit_code == 0
    expect result.stderr.contains(
      "reciprocal_ties wasn't reached (impossible, since it needs a divisor of 2 or more words)"
    )
    expect run_command("divide 5 3 -w 3 --reciprocal --lines").stderr.contains(
      "reciprocal_ties wasn't reached (impossible, since it needs words of 4 or more bits)"
    )
  })
}

test "--lines names the events that weren't reached on standard error" with scenarios {
  with_tool(() => {
    result = run_command("divide 4 3 --lines")
    expect result.exit_code == 0 and result.stdout.lines().all(line => line.starts_with("0x"))
    expect result.stderr
      == "rarecarry: add_back_twice wasn't reached "
        + "(impossible, since it needs a dividend of 5 or more words)\n"

    expect run_command("divide 3 3 -w 1 --lines").stderr
      .contains("rarecarry: rest_overflows wasn't reached (not found, though it may be possible)\n")
    expect run_command("divide 4 3").stderr == "" and run_command("divide 4 3 --json").stderr == ""
  })
}

test "--lines can't be used with --json, and a wrong command line is still refused" with scenarios {
  with_tool(() => {
    for command in ["divide 5 3", "multiply 3 2", "events 7 5"] {
      expect run_command("{command} --lines --json")
        == refusal("--lines and --json can't be used together")
    }

    expect run_command("divide 2 3 --lines")
      == refusal("the dividend can't be shorter than the divisor")
    expect run_command("multiply 3 2 --reciprocal --lines")
      == refusal("--reciprocal is only for division")
    expect run_command("events 7 0 --lines") == refusal("the divisor can't be zero")
  })
}

test "the help describes --lines" with scenarios {
  with_tool(() => {
    help = run_command(each("--help", "divide --help", "multiply --help", "events --help")).stdout
    expect help.lines().any(line => line.contains("--lines") and line.contains("one line for each"))
  })
}

test "a reader that goes away ends the tool with 141" with scenarios {
  with_tool(() => {
    process = start_command("divide 3 2")
    process.close_output()
    expect process.wait_for_exit(1m) == 141
  })
}
