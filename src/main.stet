// Reads the options, runs the tournament and writes what came of it.
import cli
import io
import ./deals { HandSize }
import ./report
import ./tournament { DealCount, Program }

// Runs a tournament of long division chases, and prints the standings.
data Options {
  seed: Int = 1,          // chooses the deals
  deals: DealCount = 40,  // how many deals each pair plays from both sides
  hand: HandSize = 6,     // how many cards each player holds
}

Options is cli.Cli

fn main() -> u8 {
  options = cli.read<Options>("remainder-escape") catch e { return cli.report(e) }
  results = tournament.run(Program {
    seed: options.seed,
    deal_count: options.deals,
    hand_size: options.hand,
  })

  io.write_stdout(report.report(results)) catch e { return io.report(1, "remainder-escape: {e}") }

  0
}
