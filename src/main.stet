// The command line.
import cli
import io
import ./choices { Choice, ListText }
import ./dance
import ./pictures
import ./primes { Number }
import ./scenes
import ./svg
import ./timeline { Pace }

type GroupSize = Int where it >= 2

// Counts with dots that regroup into prime factors. There are three ways to count:
// - Up from FIRST to LAST, by ones or in steps, as in `dots 7 84 --by 7`.
// - Down, if LAST is below FIRST, as in `dots 20 1`, also with or without steps.
// - Through a list, as in `dots --numbers 6,12,24,12`.
// To show a times table in groups of its own number, try `dots 7 84 --by 7 --groups-of 7`.
// A count can have at most 1,000,000 dots, added up over all its pictures.
data Options {
  first: Number?,         // where to start
  last: Number?,          // where to stop, if not at FIRST
  step: Number?,          // go in steps of N, without passing LAST
  numbers: ListText?,     // show just these, in this order, in place of FIRST and LAST
  groups_of: GroupSize?,  // draw each multiple of N as groups of N dots
  interludes: Bool,       // also split each even number into two prime rings
  pace: Pace = 4s,        // the time from one picture to the next
  repeat: Bool,           // start again after the last picture
  out: cli.File?,         // save the SVG here, instead of printing it
}
  where numbers is none or first is none, "--numbers can't be used with FIRST or LAST",
    numbers is none or step is none, "--numbers can't be used with --by",
    numbers is not none or first is not none,
    "FIRST or --numbers is needed, as in `dots 7 84 --by 7` or `dots --numbers 6,12,24`",
    step is none or last is not none, "--by needs a LAST to count toward"

Options is cli.Cli {
  first as "FIRST",
  last as "LAST",
  step as "--by N",
  numbers as "--numbers LIST",
  groups_of as "--groups-of N",
  interludes as "-i --interludes",
  out as "-o --out"
}

fn Options.choice(self) -> Choice {
  if @numbers is some(numbers) { return choices.list(numbers) }
  first = @first else panic("there's a FIRST if there's no list")
  choices.range(first, @last else first, @step else 1)
}

// What's written is the count that the command line asked for.
claim before svg.write(frames, pace, repeats, _) {
  any cli.read<Options>(_, _, _, _, _) returned options {
    frames.map(frame => frame.picture.scene)
        == scenes.count(options.choice(), options.interludes, options.groups_of else 1)
      and pace == options.pace
      and repeats == options.repeat
  }
}

// With --groups-of N, the product picture of every multiple of N is made of groups of N dots.
claim before svg.write(frames, _, _, _) {
  every cli.read<Options>(_, _, _, _, _) returned options {
    if options.groups_of is some(size) {
      every frame in frames { frame.picture.shows_table_of(size) }
    }
  }
}

// No time or memory goes into listing or drawing a count that's too big.
claim before scenes.count(choice, has_interludes, _) {
  scenes.total_dots(choice, has_interludes) <= 1_000_000
}

claim before dance.choreograph(count) { count.sum(scene => scene.number) <= 1_000_000 }
claim never uses pictures.draw except [dance.choreograph]

spec fn Options.total_dots(self) -> Int { scenes.total_dots(@choice(), @interludes) }

fn refuse_size() -> u8 {
  cli.report(
    cli.invalid(
      "dots",
      "a count can have at most 1,000,000 dots, added up over all its pictures, so try smaller numbers or a shorter range",
    )
  )
}

fn warn_of_tiny_dots(number: Number) {
  io.print_error("dots: warning: the dots of {number} are too small to see, at under a pixel wide")
}

fn main() -> u8 {
  // A count is refused exactly when it's too big, and a refusal writes nothing.
  claim every cli.read<Options>(_, _, _, _, _) returned options {
    (result == 2) == (options.total_dots() > 1_000_000)
  }

  claim if result == 2 { io.save_or_print never called }
  claim never uses files except [io.save_or_print]
  claim never uses Stdout except [io.save_or_print, cli.read, cli.report]  // cli prints --help.

  // A run warns once at most, and not unless its SVG has been written.
  claim warn_of_tiny_dots.calls.size <= 1
  claim before warn_of_tiny_dots(_) { io.save_or_print returned _ }

  options = cli.read<Options>("dots", reject_repeats: true) catch e { return cli.report(e) }
  choice = options.choice()
  if scenes.is_too_big(choice, options.interludes) { return refuse_size() }

  count = scenes.count(choice, options.interludes, options.groups_of else 1)
  frames = dance.choreograph(count)
  if options.groups_of is some(size) {
    prove every frame in frames { frame.picture.shows_table_of(size) } by {
      pictures.order_shows_table(frame.picture, size)
    }
  }

  io.save_or_print(
    options.out?.path(),
    add => svg.write(frames, options.pace, options.repeat, add),
  ) catch e {
    return io.report(1, "dots: {e}")
  }

  if frames.first_where(frame => frame.picture.has_tiny_dots()) is some(tiny) {
    warn_of_tiny_dots(tiny.picture.scene.number)
  }

  0
}
