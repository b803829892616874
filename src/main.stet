// The command line. This is the only module that reads or prints anything.
import cli
import io
import system
import ./commands {
  CompareOptions, Failure, LogbookOptions, Printout, ReservesOptions, bad_input, compare,
  price_reserves, show_logbook,
}
import ./deal { Deal }

// Ages aircraft engines through a proposed lease, to compare repair policies.
type Command =
  | compare(deal: cli.File, CompareOptions)    // compare the deal's policies over many trials
  | logbook(deal: cli.File, LogbookOptions)    // show one trial, visit by visit
  | reserves(deal: cli.File, ReservesOptions)  // price the maintenance reserves over many trials

Command is cli.Cli

fn read_deal(file: cli.File) -> Deal {
  source = io.read(file.path()) catch e { fail bad_input("{e}") }
  Deal.parse(source) catch e { fail bad_input("the deal is invalid: {e.message}") }
}

// Prints the command's output, and returns all that went wrong, with the gravest last.
fn run(command: Command) -> List<Failure> {
  var printout = match command {
    :compare(file, options) => compare(read_deal(file), options)
    :logbook(file, options) => Printout { output: show_logbook(read_deal(file), options) }
    :reserves(file, options) => price_reserves(read_deal(file), options)
  }

  if printout.output.is_empty() { return printout.failures }

  _ = io.write_stdout(printout.output) catch e {
    printout.failures.push(Failure { exit_code: 3, message: "output was lost: {e}" })
  }

  printout.failures
}

fn main() -> u8 {
  command = cli.read<Command>("shopvisits") catch e { return cli.report(e) }
  failures: List<Failure> = run(command) catch e { [e] }
  var exit_code: u8 = 0
  for failure in failures {
    exit_code = io.report(failure.exit_code, "shopvisits: {system.unquoted_line(failure.message)}")
  }

  exit_code
}
