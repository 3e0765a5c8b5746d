// These tests run the real main on a simulated machine.
import server/scenarios { CommandResult, run_command }

fn with_tool(steps: fn()) { scenarios.run(main, autostart: false, steps) }

test "prints each scene's caption" with scenarios {
  with_tool(() => {
    expect run_command("4 5 -i").stdout
      == "4 = 2 × 2: 2 pairs\n4 = 2 + 2: two primes\n5 is prime: one ring of 5\n"
  })
}

table Mistake  | arguments: Str | message: Str {
  no_range     | ""             | "FIRST"
  zero         | "0 5"          | "FIRST"
  negative     | "-3 5"         | "FIRST"
  not_a_number | "1 ten"        | "LAST"
  downward     | "9 3"          | "LAST is below FIRST"
}

test "a mistake on the command line is named, and nothing is drawn" (mistake: Mistake)
    with scenarios {
  with_tool(() => {
    CommandResult { exit_code, stdout, stderr } = run_command(mistake.arguments)
    expect exit_code == 2 and stdout == "" and stderr.contains(mistake.message)
  })
}
