// The command line.
import cli
import ./primes { Number }
import ./scenes

// Counts from FIRST to LAST with dots that regroup into prime factors.
data Options {
  first: Number,
  last: Number?,     // where to stop, if not at FIRST
  interludes: Bool,  // also split each even number into two prime rings
} where (last else first) >= first, "LAST is below FIRST, but the count goes upward"

Options is cli.Cli {
  first as "FIRST", last as "LAST", interludes as "-i --interludes"
}

fn main() -> u8 {
  options = cli.read<Options>("dots") catch e { return cli.report(e) }
  for scene in scenes.count(options.first, options.last else options.first, options.interludes) {
    Console.print("{scene.equation()}: {scene.description()}")
  }

  0
}
