import cli
import io
import ./json_report
import ./report
import ./search
import ./shape { Length, Shape }
import ./word { Width }

// Finds operands that drive long division and multiplication through their rarest corrections.
data Options {
  command: Command,
  width: Width = 64,  // bits in a word, from 1 to 64
  seed: Int = 0,      // another seed gives other cases
  json: Bool,         // print JSON for a test harness
}

type Command =
  | divide(dividend_words: Length, divisor_words: Length)           // find cases for division
  | multiply(multiplicand_words: Length, multiplier_words: Length)  // find cases for multiplication

Options is cli.Cli {
  command as "COMMAND", width as "-w --width BITS", seed as "--seed N"
}

fn Options.shape(self) -> Shape {
  match @command {
    :divide(first, second) => {
      if first < second {
        fail cli.invalid("rarecarry", "the dividend can't be shorter than the divisor")
      }

      Shape { operation: :divide, width: @width, first, second }
    }
    :multiply(first, second) => Shape { operation: :multiply, width: @width, first, second }
  }
}

fn main() -> u8 {
  options = cli.read<Options>("rarecarry") catch e { return cli.report(e) }
  shape = options.shape() catch e { return cli.report(e) }
  outcome = search.run(shape, options.seed)
  output = if options.json { json_report.text(outcome) } else { report.text(outcome) }

  io.with_stdout(add => add(output)) catch e {
    return io.report(3, "rarecarry: the output is incomplete: {e}")
  }

  0
}
