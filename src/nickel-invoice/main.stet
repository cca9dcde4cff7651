// nickel-invoice CONTRACT CARGO
//
// Drives the library from two JSON files. Only this module reads or prints anything.
import cli
import io
import json { Json }
import system
import nickel_invoice {
  AwaitingUmpire, Cargo, Contract, Invoice, Mistake, TooLarge, disputes_text, invoice_text,
}

must only panic explicitly

const exit_invoiced = 0
const exit_awaiting_umpire = 1
const exit_bad_input = 2
const exit_output_lost = 3

// Prints the final invoice for a barge of nickel ore, or the results that need an umpire.
data Options {
  contract: cli.File,  // the contract's terms, as JSON
  cargo: cli.File,     // each lot's weight and certificates, as JSON
}

Options is cli.Cli { contract as "CONTRACT", cargo as "CARGO" }

type BadFile { message: Text }

// Reading is strict, since a misspelled "bonuses" or "impurities" would silently change the price.
fn read_json<T: Json + Owned>(file: cli.File) -> T {
  contents = io.read(file.path()) catch e { fail BadFile { message: e.unquoted() } }
  json.decode_strict<T>(contents) catch e { fail BadFile { message: "{file.path()}: {e}" } }
}

fn issue_from_files(options: Options) -> Invoice {
  Invoice.issue(read_json<Contract>(options.contract), read_json<Cargo>(options.cargo))
}

fn print(exit_code: u8, text: Str) -> u8 {
  io.write_stdout(text) catch e {
    return complain(exit_output_lost, "the output is incomplete: {e}")
  }

  exit_code
}

fn complain(exit_code: u8, message: Str) -> u8 {
  io.report(exit_code, "nickel-invoice: {system.unquoted_line(message)}")
}

fn main() -> u8 {
  options = cli.read<Options>("nickel-invoice") catch e { return cli.report(e) }
  issued = issue_from_files(options) catch e {
    return match e {
      AwaitingUmpire { disputes } => print(exit_awaiting_umpire, disputes_text(disputes))
      BadFile { message } => complain(exit_bad_input, message)
      Mistake(mistake) => complain(exit_bad_input, mistake.text())
      TooLarge(problem) => complain(exit_bad_input, problem.text())
    }
  }

  print(exit_invoiced, invoice_text(issued))
}
