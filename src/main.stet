// Reads the options, runs the tournament and writes what came of it.
import cli
import io
import ./deals { HandSize }
import ./poster/poster
import ./report
import ./tournament { DealCount, Program }

// Runs a tournament of long division chases, prints the standings and the tightest match, and saves
// them as an animated SVG poster.
data Options {
  seed: Int = 1,          // chooses the deals
  deals: DealCount = 40,  // how many deals each pair plays from both sides
  hand: HandSize = 6,     // how many cards each player holds
  out: cli.File?,         // where to save the poster (poster.svg by default)
}

Options is cli.Cli { out as "-o --out FILE" }

fn main() -> u8 {
  options = cli.read<Options>("remainder-escape") catch e { return cli.report(e) }
  results = tournament.run(Program {
    seed: options.seed,
    deal_count: options.deals,
    hand_size: options.hand,
  })

  path: Path = if options.out is some(file) { file.path() } else { "poster.svg" }
  io.save_or_print(path, add => add(poster.draw(results))) catch e { return complain(e) }
  io.with_stdout(add => add(report.report(results))) catch e { return complain(e) }

  0
}

fn complain(error: io.Error) -> u8 { io.report(1, "remainder-escape: {error}") }
