// Reads the options, runs the tournament or the single match, and writes what came of it.
import cli
import io
import system
import ./commentary
import ./deals { HandSize, TournamentDivisor }
import ./entry
import ./inquest { Inquest }
import ./matches { Match }
import ./poster/poster
import ./report
import ./tournament { DealCount, Program }

// Runs a tournament of long division chases, prints the standings and the tightest match, and saves
// them as an animated SVG poster. Both say how many openings moved to suit --divisor, if any did.
// With --sum, --cards, --escapist and --monitor, it plays a single match instead, and shows each
// slip that threw away a win. A player is hoarder, coward, madame, daredevil, strongman or parrot,
// or that act's billed name, such as "The Coward", in capitals or not and with any spaces around
// it. Any other name is a pupil's, and needs a visible character. If a pupil's moves run out, it
// says who is to play, and saves no poster. No option may be given twice. Open the poster in a
// browser to watch it, and print it from there at any moment to get the finished sum.
data Options {
  seed: Int?,                   // chooses the deals (1 by default)
  deals: DealCount?,            // how many deals each pair plays from both sides (40 by default)
  hand: HandSize?,              // how many cards each player holds, 6 by default
  divisor: TournamentDivisor?,  // one divisor for every deal of the tournament
  sum: Text?,                   // a single match's opening and divisor, such as 50/13
  cards: Text?,                 // the Escapist's hand and the Monitor's, such as 1479/0358
  escapist: cli.AnyText?,       // who plays the Escapist
  monitor: cli.AnyText?,        // who plays the Hall Monitor
  moves: Text?,                 // only the pupils' cards, in the order played, such as 49
  out: cli.File?,               // where to save the poster (poster.svg by default)
}

Options is cli.Cli {
  sum as "--sum SUM",
  cards as "--cards HANDS",
  escapist as "--escapist PLAYER",
  monitor as "--monitor PLAYER",
  moves as "--moves DIGITS",
  out as "-o --out FILE"
}

fn main() -> u8 {
  options = cli.read<Options>("remainder-escape", reject_repeats: true) catch e {
    return cli.report(e)
  }

  single = options.single_match() catch e {
    return refuse(match e {
      Mismatch(mismatch) => mismatch.message
      entry.Mistake(mistake) => mistake.message
      matches.BadMove(move) => system.unquoted_line(commentary.objection(move))
    })
  }

  path: Path = if options.out is some(file) { file.path() } else { "poster.svg" }
  if single is some(played) {
    show_match(played, path) catch e { return complain(e) }
  } else {
    show_tournament(options.program(), path) catch e { return complain(e) }
  }

  0
}

fn Options.program(self) -> Program {
  Program {
    seed: @seed else 1,
    deal_count: @deals else 40,
    hand_size: @hand else 6,
    divisor: @divisor,
  }
}

table Mismatch  | message: LogLine {
  mixed         | "a single match's options don't mix with --seed, --deals or --hand"
  mixed_divisor | "a single match's options don't mix with --divisor, since --sum has its divisor"
  incomplete    | "a single match needs all of --sum, --cards, --escapist and --monitor"
}

// Plays the match that the options give. There's none if they ask for a tournament.
fn Options.single_match(self) -> Match? {
  if (@sum, @cards, @escapist, @monitor, @moves) is (none, none, none, none, none) { return none }
  if @divisor is not none { fail Mismatch.mixed_divisor }
  if (@seed, @deals, @hand) is not (none, none, none) { fail Mismatch.mixed }
  (some(sum), some(cards), some(escapist), some(monitor)) =
    (@sum, @cards, @escapist, @monitor) else fail Mismatch.incomplete

  matches.play_moves(
    entry.deal(sum, cards),
    entry.player(escapist.text()),
    entry.player(monitor.text()),
    entry.moves(@moves else ""),
  )
}

fn show_tournament(program: Program, poster_path: Path) {
  results = tournament.run(program)
  publish(report.describe_tournament(results), poster.draw_tournament(results), poster_path)
}

fn show_match(played: Match, poster_path: Path) {
  inquest = Inquest(played)
  text = report.describe_single_match(played, inquest)
  if played.winner is none {
    io.with_stdout(add => add(text))
  } else {
    publish(text, poster.draw_single_match(played, inquest), poster_path)
  }
}

fn publish(text: Str, picture: Str, poster_path: Path) {
  // This has to be asked first, since saving replaces the file.
  is_stdout_taken = takes_stdout(poster_path)
  io.save_or_print(poster_path, add => add(picture))
  if is_stdout_taken {
    io.print_error(text.trim_suffix("\n"))
  } else {
    io.with_stdout(add => add(text))
  }
}

// Whether standard output leads to this file or pipe. A terminal or /dev/null has room for both.
fn takes_stdout(path: Path) -> Bool {
  io.is_same_file(path, "/dev/stdout") and io.stat(path)?.kind != :char_device
}

fn complain(error: io.Error) -> u8 { io.report(1, "remainder-escape: {error}") }

fn refuse(reason: LogLine) -> u8 { cli.report(cli.invalid("remainder-escape", reason)) }
