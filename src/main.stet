// Reads the options, runs the tournament and writes what came of it.
import cli
import io
import ./deals { HandSize }
import ./poster/poster
import ./report
import ./tournament { DealCount, Program, Results }

// Runs a tournament of long division chases, prints the standings and the tightest match, and saves
// them as an animated SVG poster.
data Options {
  seed: Int = 1,          // chooses the deals
  deals: DealCount = 40,  // how many deals each pair plays from both sides
  hand: HandSize = 6,     // how many cards each player holds
  out: cli.File?,         // where to save the poster (poster.svg by default)
}

Options is cli.Cli { out as "-o --out FILE" }

fn main() -> u8 {
  options = cli.read<Options>("remainder-escape") catch e { return cli.report(e) }
  results = tournament.run(Program {
    seed: options.seed,
    deal_count: options.deals,
    hand_size: options.hand,
  })

  path: Path = if options.out is some(file) { file.path() } else { "poster.svg" }
  publish(results, path) catch e { return complain(e) }

  0
}

fn publish(results: Results, poster_path: Path) {
  // This has to be asked first, since saving replaces the file.
  is_stdout_taken = takes_stdout(poster_path)
  io.save_or_print(poster_path, add => add(poster.draw(results)))
  text = report.report(results)
  if is_stdout_taken {
    io.print_error(text.trim_suffix("\n"))
  } else {
    io.with_stdout(add => add(text))
  }
}

// Whether standard output leads to this file or pipe. A terminal or /dev/null has room for both.
fn takes_stdout(path: Path) -> Bool {
  io.is_same_file(path, "/dev/stdout") and io.stat(path)?.kind != :char_device
}

fn complain(error: io.Error) -> u8 { io.report(1, "remainder-escape: {error}") }
