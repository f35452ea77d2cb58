import cli
import io
import ./report
import ./search
import ./shape { Length, Shape }
import ./word { Width }

// Finds operands that drive long division through its rarest corrections. Lengths are in words.
data Options {
  command: Command,
  width: Width = 64,  // bits in a word, from 1 to 64
  seed: Int = 0,      // another seed gives other cases
}

type Command =
  | divide(dividend_words: Length, divisor_words: Length)  // find cases for long division

Options is cli.Cli {
  command as "COMMAND", width as "-w --width BITS", seed as "--seed N"
}

fn main() -> u8 {
  options = cli.read<Options>("rarecarry") catch e { return cli.report(e) }
  :divide(first, second) = options.command
  if first < second {
    return cli.report(cli.invalid("rarecarry", "the dividend can't be shorter than the divisor"))
  }

  shape = Shape { operation: :divide, width: options.width, first, second }
  output = report.text(shape, options.seed, search.run(shape, options.seed))
  io.with_stdout(add => add(output)) catch e {
    return io.report(3, "rarecarry: the output is incomplete: {e}")
  }

  0
}
