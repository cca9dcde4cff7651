# Nickel ore cargo invoice

A library that settles the seller's and the buyer's laboratory results for a barge of nickel ore,
and prices its dry weight. It comes with a small command.

    stet build
    tmp/main examples/contract.json examples/disputed.json   # lists what needs an umpire
    tmp/main examples/contract.json examples/settled.json    # prints the final invoice

The second run prints [examples/invoice.txt](examples/invoice.txt). The command exits with 0 for an
invoice, 1 if an umpire is needed, 2 for bad input and 3 if its output was lost.

## How a cargo is priced

1. Each lot's nickel, moisture and impurities are settled one by one. If the parties' results differ
   by no more than the contract's `tolerance`, they're averaged. Otherwise the umpire's is used.
2. The settled moisture splits the lot's `wet_kg` into dry ore and water.
3. The cargo's grades are the lots' grades, weighted by dry mass.
4. The contained nickel is the dry mass times the nickel grade. The buyer pays the `payable` share
   of `usd_per_tonne` for it.
5. Each bonus adds, and each penalty takes off, `usd_per_dry_tonne` for every `step` by which the
   cargo's grade is `above` its threshold. Part of a step counts pro rata.

Results and `payable` are percentages, and tolerances and steps are percentage points, all with up
to four places. Moisture is a share of the wet mass, and other results are shares of the dry mass.
The files in examples/ show every field. [NOTES.md](NOTES.md) has the finer rules.

## Using the library

`Invoice.issue` takes a `Contract` and a `Cargo`, which you can build in code or read from JSON. It
returns an `Invoice`, or fails with `AwaitingUmpire`, a `Mistake` in the papers, or `TooLarge`. From
a module in src/:

```stet
import ./cargo { Cargo }
import ./contract { Contract }
import ./invoice { Invoice }
import ./settlement { AwaitingUmpire }

pub fn summary(contract: Contract, cargo: Cargo) -> Text {
  invoice = Invoice.issue(contract, cargo) catch AwaitingUmpire { disputes } {
    return "results that need an umpire: {disputes.size}"
  }

  "{invoice.blend.mass.dry_kg} dry kg at {invoice.blend.nickel}% nickel: ${invoice.pricing.total}"
}
```

An `Invoice` holds each lot's certificates, results and settled figures. `report.invoice_text`
writes it out.

## What's proved

For every contract and cargo given to `Invoice.issue`:

- There's no invoice while a gap beyond the tolerance lacks an umpire's result, and it never waits
  for an umpire unless there's such a gap.
- Each settled figure is the exact average or the umpire's figure, as the tolerance decides, from
  that lot's own certificates. It would be the same if the parties' results were swapped.
- The invoice has one entry for each lot given, in which dry mass plus water is the weighed mass.
- The cargo's nickel and impurity grades are weighted by dry mass.
- The contained nickel, its value, each bonus and each penalty follow the steps above, correctly
  rounded, and the total is their exact balance. A grade that isn't above a threshold is charged
  nothing for it.
- It doesn't panic.

## What's only tested

- That sound papers get an invoice, and that *every* dispute is listed.
- Refusing a lot or an impurity that's listed twice, an umpire who isn't a third laboratory, and
  figures that are out of range. These are checked as the program runs.
- Reading the JSON, the exit codes, and the invoice's text and labels.

Totals are also compared with two plain models: one on generated cargoes, and one in exact fractions
on a cargo of 20,000 lots.
