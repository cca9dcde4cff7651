// nickel-invoice [--provisional] CONTRACT CARGO
//
// Drives the library from two JSON files. Only this module reads or prints anything.
import cli
import io
import json { Json }
import system
import nickel_invoice {
  AwaitingUmpire, Cargo, Contract, Invoice, Mistake, NoProvisionalShare, ProvisionalInvoice,
  TooLarge, disputes_text, invoice_text, provisional_text,
}
import ./amounts { TooManyPlaces, check_cargo_amounts, check_contract_amounts }

must only panic explicitly

const exit_invoiced = 0
const exit_awaiting_umpire = 1
const exit_bad_input = 2
const exit_output_lost = 3

// Prints the final invoice for a barge of nickel ore, or the results that need an umpire.
data Options {
  contract: cli.File,  // the contract's terms, as JSON
  cargo: cli.File,     // each lot's weight and certificates, and any payments, as JSON
  provisional: Bool,   // print a provisional invoice, with stand-ins for unsettled results
}

Options is cli.Cli { contract as "CONTRACT", cargo as "CARGO" }

type BadFile { message: Text }

// Reading is strict, since a misspelled "bonuses" or "impurities" would silently change the price.
fn read_json<T: Json + Owned>(
  file: cli.File,
  check_amounts: fn([u8]) fails json.Error | TooManyPlaces,
) -> T {
  contents = io.read(file.path()) catch e { fail BadFile { message: e.unquoted() } }
  {
    papers = json.decode_strict<T>(contents)
    check_amounts(contents)
    papers
  } catch e {
    fail BadFile { message: "{file.path()}: {e}" }
  }
}

fn invoice_from_files(options: Options) -> Text {
  contract = read_json<Contract>(options.contract, check_contract_amounts)
  cargo = read_json<Cargo>(options.cargo, check_cargo_amounts)
  if options.provisional {
    return provisional_text(ProvisionalInvoice.issue(contract, cargo))
  }

  invoice_text(Invoice.issue(contract, cargo))
}

fn print(exit_code: u8, text: Str) -> u8 {
  io.write_stdout(text) catch e {
    return complain(exit_output_lost, "the output is incomplete: {e}")
  }

  exit_code
}

fn complain(exit_code: u8, message: Str) -> u8 {
  io.report(exit_code, "nickel-invoice: {system.unquoted_line(message)}")
}

fn main() -> u8 {
  options = cli.read<Options>("nickel-invoice") catch e { return cli.report(e) }
  text = invoice_from_files(options) catch e {
    return match e {
      AwaitingUmpire { disputes } => print(exit_awaiting_umpire, disputes_text(disputes))
      BadFile { message } => complain(exit_bad_input, message)
      Mistake(mistake) => complain(exit_bad_input, mistake.text())
      NoProvisionalShare(problem) => complain(exit_bad_input, problem.text())
      TooLarge(problem) => complain(exit_bad_input, problem.text())
    }
  }

  print(exit_invoiced, text)
}
