import cli
import io
import unix { Stderr }
import ./events { Algorithm }
import ./given
import ./json_report
import ./line_report
import ./report { Report }
import ./search
import ./shape { Length, Shape }
import ./text_report
import ./word { Width }

// Finds operands that drive long division and multiplication through their rarest corrections.
data Options {
  command: Command,
  width: Width = 64,  // bits in a word, from 1 to 64
  seed: Int = 0,      // another seed gives other cases
  reciprocal: Bool,   // divide with Möller and Granlund's reciprocal step as D3
  json: Bool,         // print JSON for a test harness
  lines: Bool,        // print one line for each case: its numbers in hexadecimal, then its events
} where not (lines and json), "--lines and --json can't be used together"

type Command =
  | divide(dividend_words: Length, divisor_words: Length)  // find cases for division
  | multiply(multiplicand_words: Length, multiplier_words: Length)  // find cases for multiplication
  | events(dividend: Text, divisor: Text)  // list one division's events, given in hexadecimal

Options is cli.Cli {
  command as "COMMAND", width as "-w --width BITS", seed as "--seed N"
}

// The text goes to standard output, and the warnings go to standard error.
data Output { text: Text, warnings: List<Text> = [] }

fn Options.output(self) -> Output {
  report = @run()
  if @lines {
    Output { text: line_report.text(report), warnings: line_report.warnings(report) }
  } else if @json {
    Output { text: json_report.text(report) }
  } else {
    Output { text: text_report.text(report) }
  }
}

fn Options.run(self) -> Report {
  algorithm: Algorithm = if @reciprocal { :reciprocal } else { :knuth }
  match @command {
    :divide(first, second) => {
      if first < second {
        fail cli.invalid("rarecarry", "the dividend can't be shorter than the divisor")
      }

      shape = Shape { operation: :divide, algorithm, width: @width, first, second }
      :search(search.run(shape, @seed))
    }
    :multiply(first, second) => {
      if @reciprocal {
        fail cli.invalid("rarecarry", "--reciprocal is only for division")
      }

      shape = Shape { operation: :multiply, width: @width, first, second }
      :search(search.run(shape, @seed))
    }
    :events(dividend, divisor) => {
      case = given.divide(algorithm, @width, dividend, divisor) catch refusal {
        fail cli.invalid("rarecarry", refusal.message)
      }

      :given(case)
    }
  }
}

fn main() -> u8 {
  // A run only reports success if it made a write for each warning, and none of them was lost.
  claim if result == 0 {
    (every Options.output(_) returned output { Stderr.write.calls.size == output.warnings.size })
      and every Stderr.write(_) returned status { status is :done }
  }

  options = cli.read<Options>("rarecarry") catch e { return cli.report(e) }
  output = options.output() catch e { return cli.report(e) }

  io.with_stdout(add => add(output.text)) catch e {
    return io.report(3, "rarecarry: the output is incomplete: {e}")
  }

  for warning in output.warnings {
    match Stderr.write("rarecarry: {warning}\n") {
      :done => {}
      :failed(:closed) => return 141  // A closed pipe gives the same code on standard output.
      :failed(_) => return 3
    }
  }

  0
}
