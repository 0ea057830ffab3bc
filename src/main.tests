// These tests run the real main on a simulated machine.
import server/scenarios { read_file, run_command, write_file }
import ./acts { Act }

fn with_tool(scene: fn()) { scenarios.run(main, autostart: false, scene) }

test "the options choose the show, and the same options repeat it" with scenarios {
  with_tool(() => {
    first = run_command("--seed -7 --deals 2 --hand 4")
    expect first.exit_code == 0 and first.stderr == ""
    expect first.stdout.contains(
      "60 matches: every pair, both sides, 2 deals of 4 cards each, seed -7"
    )
    expect run_command("--seed -7 --deals 2 --hand 4 -o again.svg") == first
    poster = read_file("poster.svg") else panic("the poster wasn't saved")
    expect poster.starts_with("<svg") and read_file("again.svg") == poster
  })
}

// These reports are the owner's. Each file's first line has the options, and is empty for none.
const reports = embed "reports/"

test "each of the owner's reports is printed word for word, with a poster unless it's unfinished"
    with scenarios {
  file = reports[each(0..reports.size)].1.utf8_lossy()
  (options, some(report)) = file.cut('\n') else panic("the file has no report")
  with_tool(() => {
    printed = run_command(options)
    expect printed.exit_code == 0 and printed.stderr == ""
    expect printed.stdout == report
    expect (read_file("poster.svg") is none) == report.contains(" to play, from ")
  })
}

test "the foot of the poster ends with a chosen divisor, and any opening that moved"
    with scenarios {
  (seed, ending) = each((2, "divisor 12"), (1, "divisor 12 (1 opening moved to suit it)"))
  with_tool(() => {
    expect run_command("--seed {seed} --deals 1 --hand 4 --divisor 12").exit_code == 0
    expect (read_file("poster.svg") else "").contains(
      ">30 matches: every pair, both sides, 1 deal of 4 cards each, seed {seed}, {ending}<"
    )
  })
}

test "a poster that can't be saved is an error" with scenarios {
  with_tool(() => {
    failed = run_command("--deals 1 -o missing/show.svg")
    expect failed.exit_code == 1 and failed.stdout == ""
    expect failed.stderr == "remainder-escape: \"missing/show.svg\": no such file or folder\n"
    expect read_file("missing/show.svg") is none and read_file("poster.svg") is none
  })
}

const class_match = "--sum 50/13 --cards 1479/0358 --escapist 'The Class' --monitor madame"

test "an unfinished match leaves the poster alone, and a finished one replaces it" with scenarios {
  with_tool(() => {
    write_file("show.svg", "last week's")
    expect run_command("{class_match} --moves '' -o show.svg") == run_command(class_match)
    expect read_file("show.svg") == "last week's"
    expect run_command("{class_match} --moves 7 -o show.svg").exit_code == 0
    expect (read_file("show.svg") else "").contains("THE INQUEST")
      and read_file("poster.svg") is none

    failed = run_command("{class_match} --moves 7 -o missing/show.svg")
    expect failed.exit_code == 1 and failed.stdout == ""
  })
}

test "both sides may have the same player, and a name may start with a dash" with scenarios {
  (typed, title) = each(("parrot", "The Parrot"), ("-Jo-", "-Jo-"), ("' A  b '", " A  b "))
  with_tool(() => {
    printed = run_command("--sum 50/13 --cards 147/035 --escapist {typed} --monitor {typed}")
    expect printed.stdout.contains("Escapist      {title}  1 4 7\nHall Monitor  {title}  0 3 5\n")
  })
}

test "an act's name, copied from a report, gives the same report and poster" with scenarios {
  act = each(Act.all)
  (side, other_side) = each(("--escapist", "--monitor"), ("--monitor", "--escapist"))
  options = "--sum 50/13 --cards 349/234 {other_side} madame {side}"
  with_tool(() => {
    printed = run_command("{options} {act.name}")
    expect printed.exit_code == 0 and printed.stdout.contains("  {act.title}  ")
    expect run_command("{options} '{act.title}' -o again.svg") == printed
    expect read_file("again.svg") == read_file("poster.svg")
  })
}

// A refusal exits with 2, prints only its reason, and neither saves a poster nor touches an old
// one. Call this before anything has saved one.
fn expect_refusal(options: Str, reason: Str) {
  refused = run_command(options)
  expect refused.exit_code == 2 and refused.stdout == "" and refused.stderr.contains(reason)
  expect read_file("poster.svg") is none

  write_file("poster.svg", "last week's")
  expect run_command(options) == refused and read_file("poster.svg") == "last week's"
}

test "options that are out of range are refused by name" with scenarios {
  bad_divisors = ["10", "20", "-12", "12.5", "x", "''", ""].map(value => "--divisor {value}")
  options = ["--deals 0", "--hand 2", "--hand 9", "--seed x"] + bad_divisors
  option = options[each(0..options.size)]
  with_tool(() => expect_refusal(option, option.cut(' ').0))
}

test "a refusal says what's wrong" with scenarios {
  (options, reason) = each(
    (
      "{class_match} --moves 44",
      "at turn 3, The Class can't bring down the 4 from a hand of 1 7 9",
    ),
    ("{class_match} --moves 19", "the match ended at turn 2, with 9 left over"),
    ("--sum 50/13 --cards 1479/0358 --escapist coward --monitor madame --moves 4", "4 left over"),
    ("{class_match} --moves x", "--moves has to be digits"),
    (
      "--sum 52/13 --cards 1479/0358 --escapist Ada --monitor madame",
      "isn't a multiple of the divisor",
    ),
    ("--sum 50/13 --cards 147/0358 --escapist Ada --monitor madame", "equally many digits"),
    ("--sum 50/13 --cards 1479/0358 --escapist Ada --monitor ''", "name can't be empty"),
    (
      "--sum 50/13 --cards 147/035 --escapist Al --monitor '\u{200b}' --moves 4075",
      "name can't be empty",
    ),
    ("{class_match} --seed 1", "don't mix"),
    ("{class_match} --deals 40", "don't mix"),
    ("{class_match} --hand 4", "don't mix"),
    (
      "--sum 50/13 --cards 147/035 --escapist Ada --monitor madame --hand 3",
      "don't mix with --seed, --deals or --hand",
    ),
    ("--seed 1 --moves ''", "don't mix"),
    (
      "--sum 50/13 --cards 1479/0358 --escapist Ada --monitor madame --divisor 13",
      "don't mix with --divisor",
    ),
    ("{class_match} --seed 1 --divisor 13", "don't mix with --divisor"),
    ("--divisor 13 --moves ''", "don't mix with --divisor"),
    ("--seed 2 --deals 1 --seed 2", "--seed was given twice"),
    ("{class_match} --moves '' --moves 7", "--moves was given twice"),
    (
      "--sum 50/13 --cards 147/035 --escapist Al --monitor madame --moves 4 --moves 7",
      "--moves was given twice",
    ),
    ("{class_match} --escapist coward", "--escapist was given twice"),
    ("--moves ''", "needs all of"),
    ("--sum 50/13", "needs all of"),
    ("--cards 147/035", "needs all of"),
    ("--escapist Ada", "needs all of"),
    ("--monitor Ben", "needs all of"),
    (
      "--sum 50/13 --cards 147/035 --escapist Ada",
      "needs all of --sum, --cards, --escapist and --monitor",
    ),
  )
  with_tool(() => expect_refusal(options, reason))
}

// Each of these is a whole command that saves a poster, as each option's names and its value. A
// refusal uses the last of the names.
const full_commands: List<List<(List<Text>, Text)>> = [
  [
    (["--seed"], "2"),
    (["--deals"], "1"),
    (["--hand"], "4"),
    (["--divisor"], "12"),
    (["-o", "--out"], "poster.svg"),
  ],
  [
    (["--sum"], "50/13"),
    (["--cards"], "147/035"),
    (["--escapist"], "Al"),
    (["--monitor"], "madame"),
    (["--moves"], "7"),
  ],
]

test "any option that's given twice is refused by name, even with the same value" with scenarios {
  command = full_commands[each(0..full_commands.size)]
  (names, value) = command[each(0..command.size)]
  (first, second) = (names[each(0..names.size)], names[each(0..names.size)])
  others = command.filter(option => option.0 != names).map(option => "{option.0[0]} {option.1}")
  once = "{first} {value} {others.join(" ")}"
  again = if second == "-o" { each("-o ", "-o") } else { "{second}{each(" ", "=")}" }
  with_tool(() => {
    expect_refusal("{once} {again}{value}", "{names[names.size - 1]} was given twice")
    expect run_command(once).exit_code == 0
  })
}
