// These tests run the real main on a simulated machine.
import server/scenarios { read_file, run_command }

fn with_tool(scene: fn()) { scenarios.run(main, autostart: false, scene) }

test "the options choose the show, and the same options repeat it" with scenarios {
  with_tool(() => {
    first = run_command("--seed -7 --deals 2 --hand 4")
    expect first.exit_code == 0 and first.stderr == ""
    expect first.stdout.contains(
      "60 matches: every pair, both sides, 2 deals of 4 cards each, seed -7"
    )
    expect run_command("--seed -7 --deals 2 --hand 4 -o again.svg") == first
    poster = read_file("poster.svg") else panic("the poster wasn't saved")
    expect poster.starts_with("<svg") and read_file("again.svg") == poster
  })
}

// These reports are the owner's. Each is named after its options, such as seed-1-hand-4.txt.
const reports = embed "reports/"

fn options_for(report_name: Str) -> Text {
  words = report_name.trim_suffix(".txt").split('-').list()
  List.filled_by(words.size / 2, pair => "--{words[2 * pair]} {words[2 * pair + 1]}").join(" ")
}

expect options_for("seed-1-hand-4.txt") == "--seed 1 --hand 4" and options_for("defaults.txt") == ""

test "each of the owner's shows is printed word for word" with scenarios {
  (name, report) = reports[each(0..reports.size)]
  with_tool(() => {
    printed = run_command(options_for(name))
    expect printed.exit_code == 0 and printed.stderr == ""
    expect printed.stdout == report.utf8_lossy()
  })
}

test "options that are out of range are refused" with scenarios {
  with_tool(() => {
    for option in ["--deals 0", "--hand 2", "--hand 9", "--seed x"] {
      refused = run_command(option)
      expect refused.exit_code == 2 and refused.stdout == ""
      expect refused.stderr.contains(option.cut(' ').0)
    }

    expect read_file("poster.svg") is none
  })
}

test "a poster that can't be saved is an error" with scenarios {
  with_tool(() => {
    failed = run_command("--deals 1 -o missing/show.svg")
    expect failed.exit_code == 1 and failed.stdout == ""
    expect failed.stderr == "remainder-escape: \"missing/show.svg\": no such file or folder\n"
  })
}
