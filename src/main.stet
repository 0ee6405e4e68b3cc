// rebate CONTRACT SCHEDULE DELIVERY
//
// Reads three JSON files, passes them to the library, and prints its statement.
import cli
import io
import json { Json }
import system
import ./contracts { Contract }
import ./problems { Problem }
import ../rebates
import ./report
import ./seasons { Delivery, Promise }

// Works out the rebate for a season that wasn't delivered as promised, from three JSON files.
data Options {
  contract: cli.File,  // the weights, minimums, tolerance and installments
  schedule: cli.File,  // the matches that were promised
  delivery: cli.File,  // what was played, canceled and offered instead
}

Options is cli.Cli {
  contract as "CONTRACT", schedule as "SCHEDULE", delivery as "DELIVERY"
}

data BadFile { message: Text }

fn load<T: Json + Owned>(role: Str, file: cli.File) -> T {
  contents = io.read(file.path()) catch e { fail BadFile { message: "{role}: {e}" } }

  // Strict, because a misspelled field would otherwise take its default and change the rebate.
  json.decode_strict<T>(contents) catch e { fail BadFile { message: "{role}: {e}" } }
}

fn run(options: Options) {
  statement = rebates.revalue(
    load<Contract>("contract", options.contract),
    load<List<Promise>>("schedule", options.schedule),
    load<Delivery>("delivery", options.delivery),
  )
  io.with_stdout(add => add(report.text(statement)))
}

fn complain(exit_code: u8, message: Str) -> u8 {
  io.report(exit_code, "rebate: {system.unquoted_line(message)}")
}

fn main() -> u8 {
  options = cli.read<Options>("rebate") catch e { return cli.report(e) }
  run(options) catch failure {
    return match failure {
      Problem(problem) => complain(1, "{problem}")
      BadFile(file) => complain(2, file.message)
      io.Error(reason) => complain(3, "the output is incomplete: {reason}")
    }
  }

  0
}
