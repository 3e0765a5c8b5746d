// These tests run the real main on a simulated machine.
import server/scenarios { CommandResult, read_file, run_command, write_file }

fn with_tool(steps: fn()) { scenarios.run(main, autostart: false, steps) }

test "twelve is twelve dots above its multiplication" with scenarios {
  with_tool(() => {
    CommandResult { exit_code, stdout, stderr } = run_command("12")
    expect exit_code == 0 and stderr == ""
    expect stdout.count("h0") == 12
    expect stdout.contains(">12 = 3 × 2 × 2<") and stdout.contains(">3 groups of 2 pairs<")
  })
}

test "one picture is still, and a range plays once unless it's told to repeat" with scenarios {
  with_tool(() => {
    expect not run_command("12").stdout.contains("<animate")
    once = run_command("1 3").stdout
    expect once.contains(`dur="10s" fill="freeze"`) and not once.contains("repeatCount")
    expect run_command("1 3 --pace 1s --repeat").stdout.contains(`dur="2.5s" repeatCount=`)
  })
}

test "four and its interlude, repeating at a chosen pace, give exactly this file" with scenarios {
  stdout = """
    <svg xmlns="http://www.w3.org/2000/svg" viewBox="0 0 1600 900" style="background:#fffcf5" font-family="Verdana, DejaVu Sans, sans-serif" text-anchor="middle">
    <title>Dots dance into factors</title>
    <rect width="1600" height="900" fill="#fffcf5"/>
    <g class="scene" style="will-change:opacity" opacity="1">
    <animate attributeName="opacity" dur="3.75s" repeatCount="indefinite" calcMode="spline" keyTimes="0;0.3333;0.4;1" keySplines=".5 0 .5 1;.5 0 .5 1;.5 0 .5 1" values="1;1;0;0"/><g transform="scale(0.1)" stroke-linecap="round" stroke-linejoin="round">
    <path fill="#ddd4bf" stroke="#ddd4bf" stroke-width="1918" d="M7181 2554L8819 2554ZM8819 4746L7181 4746Z"/>
    </g>
    <text x="800" y="810" font-size="80" fill="#26304a">4 = 2 × 2</text>
    <text x="800" y="868" font-size="38" fill="#5d6680">2 pairs</text>
    </g>
    <g class="scene" style="will-change:opacity" opacity="0">
    <animate attributeName="opacity" dur="3.75s" repeatCount="indefinite" calcMode="spline" keyTimes="0;0.6;0.6667;1" keySplines=".5 0 .5 1;.5 0 .5 1;.5 0 .5 1" values="0;0;1;1"/><g transform="scale(0.1)" stroke-linecap="round" stroke-linejoin="round">
    <path fill="#ddd4bf" stroke="#ddd4bf" stroke-width="1918" d="M6767 4469L6767 2831ZM9233 4469L9233 2831Z"/>
    </g>
    <text x="800" y="810" font-size="80" fill="#26304a">4 = 2 + 2</text>
    <text x="800" y="868" font-size="38" fill="#5d6680">two primes</text>
    </g>
    <g id="dots" transform="scale(0.1)" fill="none" stroke-linecap="round">
    <path d="M8819 2554h0M7181 2554h0" stroke-width="1400" stroke="#e63946"><animate attributeName="d" dur="3.75s" repeatCount="indefinite" calcMode="spline" keyTimes="0;0.3333;0.6;1" keySplines=".5 0 .5 1;.5 0 .5 1;.5 0 .5 1" values="M8819 2554h0M7181 2554h0;M8819 2554h0M7181 2554h0;M6767 2831h0M6767 4469h0;M6767 2831h0M6767 4469h0"/></path>
    <path d="M7181 4746h0M8819 4746h0" stroke-width="1400" stroke="#0096aa"><animate attributeName="d" dur="3.75s" repeatCount="indefinite" calcMode="spline" keyTimes="0;0.3333;0.6;1" keySplines=".5 0 .5 1;.5 0 .5 1;.5 0 .5 1" values="M7181 4746h0M8819 4746h0;M7181 4746h0M8819 4746h0;M9233 4469h0M9233 2831h0;M9233 4469h0M9233 2831h0"/></path>
    </g>
    </svg>

    """
  with_tool(() => {
    expect run_command("4 --interludes --pace 2.5s --repeat") == CommandResult { stdout }
  })
}

test "a list in which a dot leaves and a picture comes twice gives exactly this file"
    with scenarios {
  stdout = """
    <svg xmlns="http://www.w3.org/2000/svg" viewBox="0 0 1600 900" style="background:#fffcf5" font-family="Verdana, DejaVu Sans, sans-serif" text-anchor="middle">
    <title>Dots dance into factors</title>
    <rect width="1600" height="900" fill="#fffcf5"/>
    <g class="scene" style="will-change:opacity" opacity="1">
    <animate attributeName="opacity" dur="10s" fill="freeze" calcMode="spline" keyTimes="0;0.2;0.24;1" keySplines=".5 0 .5 1;.5 0 .5 1;.5 0 .5 1" values="1;1;0;0"/><text x="800" y="810" font-size="80" fill="#26304a">3 is prime</text>
    <text x="800" y="868" font-size="38" fill="#5d6680">one ring of 3</text>
    </g>
    <g class="scene" style="will-change:opacity" opacity="0">
    <animate attributeName="opacity" dur="10s" fill="freeze" calcMode="spline" keyTimes="0;0.36;0.4;0.6;0.64;1" keySplines=".5 0 .5 1;.5 0 .5 1;.5 0 .5 1;.5 0 .5 1;.5 0 .5 1" values="0;0;1;1;0;0"/><text x="800" y="810" font-size="80" fill="#26304a">2 is prime</text>
    <text x="800" y="868" font-size="38" fill="#5d6680">one pair</text>
    </g>
    <g class="scene" style="will-change:opacity" opacity="0">
    <animate attributeName="opacity" dur="10s" fill="freeze" calcMode="spline" keyTimes="0;0.76;0.8;1" keySplines=".5 0 .5 1;.5 0 .5 1;.5 0 .5 1" values="0;0;1;1"/><text x="800" y="810" font-size="80" fill="#26304a">2 is prime</text>
    <text x="800" y="868" font-size="38" fill="#5d6680">one pair</text>
    </g>
    <g id="dots" transform="scale(0.1)" fill="none" stroke-linecap="round">
    <path d="M8000 2941h0" stroke-width="1400" stroke="#e63946"><animate attributeName="d" dur="10s" fill="freeze" calcMode="spline" keyTimes="0;0.2;0.36;1" keySplines=".5 0 .5 1;.5 0 .5 1;.5 0 .5 1" values="M8000 2941h0;M8000 2941h0;M8000 2831h0;M8000 2831h0"/></path>
    <path d="M8819 4359h0" stroke-width="1400" stroke="#4ca83c"><animate attributeName="d" dur="10s" fill="freeze" calcMode="spline" keyTimes="0;0.2;0.36;1" keySplines=".5 0 .5 1;.5 0 .5 1;.5 0 .5 1" values="M8819 4359h0;M8819 4359h0;M8000 4469h0;M8000 4469h0"/><animate attributeName="stroke" dur="10s" fill="freeze" calcMode="spline" keyTimes="0;0.36;0.4;1" keySplines=".5 0 .5 1;.5 0 .5 1;.5 0 .5 1" values="#4ca83c;#4ca83c;#0096aa;#0096aa"/></path>
    <path d="M7181 4359h0" stroke-width="1400" stroke="#3464dc"><animate attributeName="stroke-width" dur="10s" fill="freeze" calcMode="spline" keyTimes="0;0.2;0.36;1" keySplines=".5 0 .5 1;.5 0 .5 1;.5 0 .5 1" values="1400;1400;0;0"/></path>
    </g>
    </svg>

    """
  with_tool(() => {
    expect run_command("--numbers 3,2,2") == CommandResult { stdout }
  })
}

fn captions(svg: Str) -> List<Text> {
  lines = svg.lines().filter(line => line.contains(`y="810"`))
  lines.filter_map(line => "{try line.trim_suffix("</text>").cut_last('>').1}")
}

// Returns the number at the start of each picture's caption.
fn numbers_shown(svg: Str) -> List<Int> {
  captions(svg).filter_map(caption => caption.cut(' ').0.to_int())
}

table Lesson     | arguments: Str                  | numbers: List<Int> {
  short_of_last  | "1 10 --by 4"                   | [1, 5, 9]
  downward       | "9 3"                           | [9, 8, 7, 6, 5, 4, 3]
  down_in_steps  | "20 1 --by 5"                   | [20, 15, 10, 5]
  down_with_sums | "8 1 --by 2 -i"                 | [8, 8, 6, 6, 4, 4, 2]
  hundreds       | "100 2000 --by 100"             | List.filled_by(20, at => 100 * (at + 1))
  list           | "--numbers 6,24,12,8,15,12"     | [6, 24, 12, 8, 15, 12]
  still_split    | "--numbers '2,500, 1000'"       | [2, 500, 1000]
  padded_range   | "08 012 --by 02 --groups-of 04" | [8, 10, 12]
  list_with_sums | "--numbers 4,4,2,3,4 -i"        | [4, 4, 4, 4, 2, 3, 4, 4]
}

test "exactly the numbers asked for are shown, in their order" with scenarios {
  lesson = each(Lesson.all)
  with_tool(() => {
    expect run_command("{lesson.arguments} --out lesson.svg") == CommandResult {}
    expect read_file("lesson.svg").map(saved => numbers_shown(saved)) == lesson.numbers
  })
}

table Synonym      | arguments: Str                                   | plain: Str {
  by_ones          | "3 9 --by 1 -i"                                  | "3 9 -i"
  last_not_reached | "1 59 --by 30"                                   | "1 31 --by 30"
  longest_step     | "5 9223372036854775807 --by 9223372036854775807" | "5"
  one_item         | "--numbers 12"                                   | "12"
  list_up          | "--numbers '3, 4' --interludes"                  | "3 4 --interludes"
  list_down        | "--numbers 20,15,10,5 --repeat --pace 1s"        | "20 1 --by 5 --repeat --pace 1s"
}

test "the same numbers give the same SVG, however they were asked for" with scenarios {
  synonym = each(Synonym.all)
  with_tool(() => {
    stdout = run_command(synonym.plain).stdout
    expect run_command(synonym.arguments) == CommandResult { stdout }
  })
}

table TimesTable | arguments: Str                            | captions: List<Text> {
  downward       | "12 9 --groups-of 3 --interludes"         | ["12 = 2 × 2 × 3", "12 = 5 + 7", "11 is prime", "10 = 5 × 2", "10 = 5 + 5", "9 = 3 × 3"]
  list           | "--numbers 12,6,8 --groups-of 6 --repeat" | ["12 = 2 × 3 × 2", "6 = 3 × 2", "8 = 2 × 2 × 2"]
  still          | "14 --groups-of 7"                        | ["14 = 2 × 7"]
  by_alone       | "7 21 --by 7"                             | ["7 is prime", "14 = 7 × 2", "21 = 7 × 3"]
}

test "--groups-of puts its number inside its multiples, in every way to count" with scenarios {
  lesson = each(TimesTable.all)
  with_tool(() => {
    expect run_command("{lesson.arguments} --out table.svg") == CommandResult {}
    expect read_file("table.svg").map(saved => captions(saved)) == lesson.captions
  })
}

test "the seven times table is one to twelve rings of 7" with scenarios {
  with_tool(() => {
    expect run_command("7 84 --by 7 --groups-of 7 --out sevens.svg") == CommandResult {}
    saved = read_file("sevens.svg") else panic("nothing was saved")
    expect numbers_shown(saved) == List.filled_by(12, at => 7 * (at + 1))
    expect saved.count(">one ring of 7<") == 1 and saved.count(" rings of 7<") == 11
  })
}

table NoChange      | arguments: Str               | group_size: Int {
  already_inside    | "15"                         | 3
  pairs             | "1 40 --interludes"          | 2
  only_itself       | "--numbers 3,4 --interludes" | 3
  itself_nested     | "59 1"                       | 30
  slowest_to_factor | "6"                          | 9223372036854775783
  largest           | "1 14"                       | 9223372036854775807
}

test "where --groups-of changes no picture, it doesn't change the SVG" with scenarios {
  row = each(NoChange.all)
  with_tool(() => {
    stdout = run_command(row.arguments).stdout
    expect run_command("{row.arguments} --groups-of {row.group_size}") == CommandResult { stdout }
  })
}

test "--out saves what would have been printed" with scenarios {
  with_tool(() => {
    expect run_command("1 9 -i --out count.svg") == CommandResult {}
    expect read_file("count.svg") == run_command("1 9 -i").stdout
  })
}

test "a file that can't be saved is reported" with scenarios {
  with_tool(() => {
    expect run_command("5 {each("-o", "--out")} nowhere/count.svg") == CommandResult {
      exit_code: 1,
      stderr: "dots: \"nowhere/count.svg\": no such file or folder\n",
    }
  })
}

const bad_item = "--numbers: an item isn't a whole number from 1"
const split_number = "--numbers: an item starts with 0, so write thousands without a comma"

table Mistake     | arguments: Str                      | message: Str {
  no_range        | ""                                  | "FIRST or --numbers is needed"
  zero            | "0 5"                               | "FIRST"
  negative        | "-3 5"                              | "FIRST"
  not_a_number    | "1 ten"                             | "LAST"
  no_time         | "1 5 --pace 0s"                     | "more than 0s"
  big_no_time     | "2000000 --pace 0s"                 | "--pace: has to be more than 0s"
  unreadable      | "9223372036854775808"               | "FIRST is out of range"
  zero_step       | "1 9 --by 0"                        | "--by must be at least 1"
  step_back       | "9 1 --by -2"                       | "--by must be at least 1"
  half_step       | "1 9 --by 1.5"                      | "--by has to be an integer"
  no_step         | "1 9 --by"                          | "--by needs a value"
  no_last         | "7 --by 1"                          | "--by needs a LAST"
  table_no_last   | "7 --by 7"                          | "--by needs a LAST"
  big_no_last     | "2000000 --by 7"                    | "--by needs a LAST"
  only_a_step     | "--by 7"                            | "FIRST or --numbers is needed"
  no_list         | "--numbers"                         | "--numbers needs a value"
  empty_list      | "--numbers ''"                      | "--numbers: the list is empty"
  blank_list      | "--numbers ' '"                     | "--numbers: the list is empty"
  empty_item      | "--numbers 6,,12"                   | "--numbers: an item is empty"
  blank_item      | "--numbers '6, ,12'"                | "--numbers: an item is empty"
  first_comma     | "--numbers ,6"                      | "--numbers: an item is empty"
  last_comma      | "--numbers 6,"                      | "--numbers: an item is empty"
  zero_item       | "--numbers 6,0"                     | bad_item
  minus_item      | "--numbers -6,12"                   | bad_item
  half_item       | "--numbers 1.5"                     | bad_item
  no_comma        | "--numbers '6 12'"                  | bad_item
  big_and_word    | "--numbers 2000000,ten"             | bad_item
  huge_item       | "--numbers 9223372036854775808"     | bad_item
  thousands       | "--numbers '512, 1,024, 2,048'"     | split_number
  one_thousand    | "--numbers 1,000"                   | split_number
  padded_items    | "--numbers 08,09"                   | split_number
  signed_padding  | "--numbers +08"                     | split_number
  list_and_first  | "3 --numbers 6,12"                  | "--numbers can't be used with FIRST"
  list_and_step   | "--numbers 6,12 --by 1"             | "--numbers can't be used with --by"
  groups_of_one   | "1 12 --groups-of 1"                | "--groups-of must be at least 2"
  empty_groups    | "1 12 --groups-of 0"                | "--groups-of must be at least 2"
  minus_groups    | "1 12 --groups-of -7"               | "--groups-of must be at least 2"
  half_groups     | "1 12 --groups-of 2.5"              | "--groups-of has to be an integer"
  blank_groups    | "1 12 --groups-of ''"               | "--groups-of has to be an integer"
  big_word_groups | "2000000 --groups-of ten"           | "--groups-of has to be an integer"
  huge_groups     | "6 --groups-of 9223372036854775808" | "--groups-of is out of range"
  no_group_size   | "1 12 --groups-of"                  | "--groups-of needs a value"
}

test "a mistake on the command line is named, and nothing is drawn" with scenarios {
  mistake = each(Mistake.all)
  with_tool(() => {
    CommandResult { exit_code, stdout, stderr } = run_command(mistake.arguments)
    expect exit_code == 2 and stdout == "" and stderr.contains(mistake.message)
    expect stderr.lines().size == 1
    expect run_command("--out count.svg {mistake.arguments}") == CommandResult { exit_code, stderr }
    expect read_file("count.svg") is none
  })
}

table Valued | option: Str   | rest: Str | value: Str | other: Str {
  step       | "--by"        | "1 9"     | "2"        | "3"
  list       | "--numbers"   | ""        | "6,12"     | "24"
  group_size | "--groups-of" | "12"      | "3"        | "4"
  pace       | "--pace"      | "1 3"     | "1s"       | "2s"
  out        | "--out"       | "3"       | "a.svg"    | "b.svg"
}

fn Valued.spellings(self, value: Str) -> List<Text> {
  long: List<Text> = ["{@option} {value}", "{@option}={value}"]
  if self is :out { long + ["-o {value}", "-io{value}"] } else { long }
}

test "an option that takes a value can't be given twice, however it's spelled" with scenarios {
  row = each(Valued.all)
  first = each(row.spellings(row.value))
  second = each(row.spellings(each(row.value, row.other)))
  with_tool(() => {
    CommandResult { exit_code, stdout, stderr } = run_command("{first} {row.rest} {second}")
    expect exit_code == 2 and stdout == ""
    expect stderr == "dots: {row.option} was given twice (see --help)\n"
    expect read_file("a.svg") is none and read_file("b.svg") is none
  })
}

test "repeating a flag is harmless" with scenarios {
  with_tool(() => {
    expect run_command("4 6 -i --interludes --repeat --repeat --out twice.svg") == CommandResult {}
    expect read_file("twice.svg") == run_command("4 6 -i --repeat").stdout
  })
}

const refusal = CommandResult {
  exit_code: 2,
  stderr: "dots: a count can have at most 1,000,000 dots, added up over all its pictures, so try smaller numbers or a shorter range (see --help)\n",
}

table TooBig        | arguments: Str {
  one_dot_over      | "1000001"
  by_its_interlude  | "500002 --interludes"
  range             | "1 1414"
  by_its_interludes | "1 1155 --interludes"
  at_any_pace       | "1 1414 --pace 1ms --repeat"
  in_groups         | "1 1414 --groups-of 7"
  one_huge_group    | "9223372036854775783 --groups-of 9223372036854775783"
  held_key          | "1000000000"
  long_range        | "1 100000"
  longest_range     | "1 9223372036854775807"
  longest_with_sums | "1 9223372036854775807 --interludes"
  highest_range     | "9223372036854775806 9223372036854775807 --interludes"
  slowest_to_factor | "9223372036854775783"
  downward          | "2000000 3"
  longest_downward  | "9223372036854775807 1 --by 2"
  one_huge_step     | "1 9223372036854775807 --by 9223372036854775806"
  list              | "--numbers 500000,1,500000"
  list_with_sums    | "--numbers 250000,7,250000 --interludes"
  highest_list      | "--numbers 2,9223372036854775806,9223372036854775807 --interludes"
}

test "a count of over 1,000,000 dots is refused, and writes nothing" with scenarios {
  arguments = each(TooBig.all).arguments
  with_tool(() => {
    expect run_command("{arguments} --out count.svg") == refusal
    expect read_file("count.svg") is none

    write_file("count.svg", "yesterday's lesson")
    expect run_command("{arguments} --out count.svg") == refusal
    expect read_file("count.svg") == "yesterday's lesson"

    expect run_command(arguments) == refusal
  })
}

test "--help gives the limit" with scenarios {
  with_tool(() => {
    expect run_command("--help").stdout.contains("at most 1,000,000 dots")
  })
}

test "--help shows the three ways to count" with scenarios {
  example = each("dots 7 84 --by 7", "dots 20 1", "dots --numbers 6,12,24,12")
  with_tool(() => { expect run_command("--help").stdout.contains(example) })
}

test "--help explains --groups-of" with scenarios {
  with_tool(() => {
    expect run_command("--help").stdout.contains("draw each multiple of N as groups of N dots")
  })
}

fn warning(number: Int) -> Text {
  "dots: warning: the dots of {number} are too small to see, at under a pixel wide\n"
}

table DotSize      | arguments: Str                    | first_tiny: Int? {
  exactly_a_pixel  | "1847"                            | none
  under_a_pixel    | "1861"                            | 1861
  high_but_nested  | "10000"                           | none
  looks_blank      | "10007"                           | 10007
  two_tiny_primes  | "1858 1868"                       | 1861
  among_interludes | "1858 1862 --interludes --repeat" | 1861
  only_interlude   | "4096 --interludes"               | 4096
  downward         | "1868 1858"                       | 1867
  in_a_list        | "--numbers 12,1867,1871,1861"     | 1867
  stepped_over     | "1858 1868 --by 2"                | none
}

test "one warning names the first number whose dots are under a pixel wide" with scenarios {
  size = each(DotSize.all)
  with_tool(() => {
    stderr = size.first_tiny.map(number => warning(number)) else ""
    expect run_command("{size.arguments} --out count.svg") == CommandResult { stderr }

    saved = read_file("count.svg") else panic("nothing was saved")
    expect saved.ends_with("</svg>\n")
    expect run_command(size.arguments) == CommandResult { stdout: saved, stderr }
  })
}

test "a countdown that gets a warning still has all its pictures" with scenarios {
  with_tool(() => {
    expect numbers_shown(run_command("1868 1858").stdout) == List.filled_by(11, at => 1868 - at)
  })
}

test "a run that can't save its SVG gives no warning" with scenarios {
  with_tool(() => {
    expect run_command("1861 -o nowhere/count.svg") == CommandResult {
      exit_code: 1,
      stderr: "dots: \"nowhere/count.svg\": no such file or folder\n",
    }
  })
}
