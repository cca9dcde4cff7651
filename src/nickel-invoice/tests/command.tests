// Runs the command inside `with_tool`, and reads what it prints.
import server/scenarios { CommandResult, run_command, write_file }
import ../../samples { Paper }

pub fn write_papers(contract: any Paper, cargo: any Paper) {
  write_file("contract", contract.file_text())
  write_file("cargo", cargo.file_text())
}

pub fn run_final(contract: any Paper, cargo: any Paper) -> CommandResult {
  write_papers(contract, cargo)
  run_command("contract cargo")
}

pub fn run_provisional(contract: any Paper, cargo: any Paper) -> CommandResult {
  write_papers(contract, cargo)
  run_command("--provisional contract cargo")
}

pub fn refusal(message: Str) -> CommandResult {
  CommandResult { exit_code: 2, stderr: "nickel-invoice: {message}\n" }
}

// The lines that were printed, with one space between words.
pub fn lines_of(ran: CommandResult) -> List<Text> {
  ran.stdout.lines().map(line => line.words().list().join(" "))
}

pub fn ending_of(ran: CommandResult, count: Size) -> List<Text> { lines_of(ran).last_items(count) }

// The amount on the invoice's "Total" line, or none if there's no invoice.
pub fn total_of(ran: CommandResult) -> Text? {
  if ran.exit_code != 0 { return none }
  lines = lines_of(ran)
  total_line = try lines.first_where(line => line.starts_with("Total "))
  total_line.words().last()
}

pub fn expect_lines(ran: CommandResult, lines: List<Text>) {
  expect (ran.exit_code, ran.stderr) == (0, "")
  expect lines_of(ran).filter(line => lines.has(line)) == lines
}

// Checks that the command printed a provisional invoice with these lines, in this order.
pub fn expect_provisional(ran: CommandResult, lines: List<Text>) {
  expect_lines(ran, lines)
  expect ran.stdout.starts_with("PROVISIONAL INVOICE\n")
}

// Checks that both kinds of invoice are refused for this reason.
pub fn expect_both_refused(contract: any Paper, cargo: any Paper, reason: Str) {
  expect run_final(contract, cargo) == refusal(reason)
  expect run_provisional(contract, cargo) == refusal(reason)
}

// Checks the total on both kinds of invoice, for a cargo with payments.
pub fn expect_both_totals(contract: any Paper, cargo: any Paper, total: Str) {
  expect_lines(run_final(contract, cargo), ["Total {total}"])
  expect_provisional(run_provisional(contract, cargo), ["Total {total}"])
}
