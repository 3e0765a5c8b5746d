// The command line.
import cli
import io
import ./dance
import ./primes { Number }
import ./scenes
import ./svg
import ./timeline { Pace }

// Counts from FIRST to LAST with dots that regroup into prime factors.
data Options {
  first: Number,
  last: Number?,     // where to stop, if not at FIRST
  interludes: Bool,  // also split each even number into two prime rings
  pace: Pace = 4s,   // the time from one picture to the next
  repeat: Bool,      // start again after the last picture
  out: cli.File?,    // save the SVG here, instead of printing it
} where (last else first) >= first, "LAST is below FIRST, but the count goes upward"

Options is cli.Cli {
  first as "FIRST", last as "LAST", interludes as "-i --interludes", out as "-o --out"
}

// What's written is the count that the command line asked for.
claim before svg.write(frames, pace, repeats, _) {
  any cli.read<Options>(_, _, _, _, _) returned options {
    frames.map(frame => frame.picture.scene)
        == scenes.count(options.first, options.last else options.first, options.interludes)
      and pace == options.pace
      and repeats == options.repeat
  }
}

fn main() -> u8 {
  options = cli.read<Options>("dots") catch e { return cli.report(e) }
  count = scenes.count(options.first, options.last else options.first, options.interludes)
  frames = dance.choreograph(count)
  io.save_or_print(
    options.out?.path(),
    add => svg.write(frames, options.pace, options.repeat, add),
  ) catch e {
    return io.report(1, "dots: {e}")
  }

  0
}
