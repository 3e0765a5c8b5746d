// The command line.
import cli
import ./primes { Number }

// Prints a number's prime factors.
data Options { number: Number }

Options is cli.Cli { number as "NUMBER" }

fn main() -> u8 {
  options = cli.read<Options>("dots") catch e { return cli.report(e) }
  Console.print("{primes.prime_factors(options.number)}")
  0
}
