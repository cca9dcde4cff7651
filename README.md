# Nickel ore cargo invoice

A library that settles the seller's and the buyer's laboratory results for a barge of nickel ore,
and prices its dry weight. It comes with a small command.

    stet build src/nickel-invoice/main.stet -o tmp/nickel-invoice
    tmp/nickel-invoice examples/contract.json examples/disputed.json   # lists what needs an umpire
    tmp/nickel-invoice examples/contract.json examples/settled.json    # prints the final invoice

The second run prints [examples/invoice.txt](examples/invoice.txt). The command exits with 0 for an
invoice, 1 if an umpire is needed, 2 for bad input and 3 if the invoice or the list of disputes
couldn't be written.

## How a cargo is priced

1. Each lot's nickel, moisture and impurities are settled one by one. If the parties' results differ
   by no more than the contract's `tolerance`, they're averaged. Otherwise the umpire's is used.
2. The settled moisture splits the lot's `wet_kg` into dry ore and water.
3. The cargo's grades are the lots' grades, weighted by dry mass.
4. The contained nickel is the dry mass times the nickel grade. The buyer pays the `payable` share
   of `usd_per_tonne` for it.
5. Each bonus adds, and each penalty takes off, `usd_per_dry_tonne` for every `step` by which the
   cargo's grade is `above` its threshold. Part of a step counts pro rata.

Results and `payable` are percentages, and tolerances and steps are percentage points, all with up
to four places. Moisture is a share of the wet mass, and other results are shares of the dry mass.
The files in examples/ show every field. [NOTES.md](NOTES.md) has the finer rules.

## Mistakes in the papers

A mistake is reported before any dispute, and the command exits with 2. Of several, one is named.

**A certificate may stand only once in a cargo,** in any role. It's known by its laboratory and its
number, so two laboratories may use one number, and both parties may use one laboratory. Enter a
report on several lots with each line's number, as "KA-1101/2". A joint certificate, which would
stand for both the seller and the buyer, isn't accepted.

**An umpire may not be a laboratory that either party used** on any lot of the cargo. The contract
may also list the agreed laboratories as `"umpires"`. Every umpire's certificate must then come from
one of them, even if its figures aren't needed. Being listed never excuses a party's laboratory.
Without a list, a party's laboratory isn't caught under a second name, such as "PT Kendari Assay"
for "Kendari Assay".

**A figure has to be inside the contract's range for it.** Beside each tolerance, the contract may
have a range, such as `"range": {"from": 0.5, "to": 3}`, which includes both ends. A seller's,
buyer's or umpire's figure outside it is refused, whether or not it would be used. A range never
changes a figure. With no range, 0 to 100 is allowed, so a slipped decimal point can be priced.

## Using the library

`Invoice.issue` takes a `Contract` and a `Cargo`, which you can build in code or read from JSON. It
returns an `Invoice`, or fails with `AwaitingUmpire`, a `Mistake` in the papers, or `TooLarge`. Add
it to your project with `stet add DIR mine/nickel_invoice`, where DIR is this folder, and then:

```stet
import mine/nickel_invoice { AwaitingUmpire, Cargo, Contract, Invoice }

pub fn summary(contract: Contract, cargo: Cargo) -> Text {
  invoice = Invoice.issue(contract, cargo) catch AwaitingUmpire { disputes } {
    return "results that need an umpire: {disputes.size}"
  }

  "{invoice.blend.mass.dry_kg} dry kg at {invoice.blend.nickel}% nickel: ${invoice.pricing.total}"
}
```

An `Invoice` holds each lot's certificates, results and settled figures. `invoice_text` writes it
out, and `disputes_text` writes the disputes. nickel_invoice.stet lists all that you can use.

## What's proved

For every contract and cargo given to `Invoice.issue`:

**When there's an invoice**

- Papers are *sound* if there are lots, no lot or certificate is listed twice, no umpire is a
  laboratory that a party used on any lot or that the contract's list leaves out, both parties
  report all that the contract calls for, and no figure is outside its range. Unsound papers always
  fail with a `Mistake`, and the mistake that's named is really there.
- Sound papers fail with `AwaitingUmpire` just when a gap beyond the tolerance lacks an umpire's
  result. It lists every such gap once, with its own lot, figures and tolerance, and nothing else.
- Sound papers with no such gap get an invoice, unless they have no dry ore, or their weight or one
  of the invoice's amounts doesn't fit in 64 bits. Everything fits for a cargo of up to 500,000 t,
  with metal at up to $1,000,000 a tonne, and up to 100 bonuses and 100 penalties of up to $1,000 a
  step.
- It doesn't panic.

**What the invoice holds**

- It has the given contract and barge, and one entry for each lot given, in which dry mass plus
  water is the weighed mass.
- Each settled figure is the exact average or the umpire's figure, as the tolerance decides, from
  that lot's own certificates. It would be the same if the parties' results were swapped. It's
  inside the contract's range.
- The cargo's nickel and impurity grades are weighted by dry mass.
- Each bonus and each penalty in the contract has one line, with its own analyte, rate and grade.
- The contained nickel, its value, each bonus and each penalty follow the steps above, correctly
  rounded, and the total is their exact balance. A grade that isn't above a threshold is charged
  nothing for it.

**Where the proofs stop**

- They start from a `Contract` and a `Cargo`, and end at the `Invoice` or the failure. They say
  nothing about what's read from JSON or what's printed.
- Lots, laboratories and certificates go by name. That two identical names are the same is
  proved. Which other spellings count as the same, and which don't, is up to src/names.stet,
  which is only tested. A second name for a laboratory, or a look-alike letter from another
  alphabet, reads as a different name. A list of umpires shuts those out as umpires, but a copied
  certificate whose laboratory or number is changed isn't caught.
- They rely on the claims of Stet's own libraries.

## What's checked as the program runs

A contract or a cargo is refused as it's read if it has a figure that its field can't hold, such as
a percentage above 100, a blank name, an empty list of umpires, a range whose `from` is above its
`to`, an impurity that's listed twice in the contract or on a certificate, or a penalty for one
that's called "nickel" or "moisture". The proofs rely on these checks. Code that builds such a value
itself panics there, before it reaches `Invoice.issue`.

## What's only tested

- The text. Every line of the invoice and of the list of disputes is compared with a plain model, on
  generated cargoes of up to four lots, under generated contracts with up to three bonuses and three
  impurities. The columns' layout, and that a name can't forge a line, are checked by examples.
- Which names read the same, and which are blank. Generated names are typed again with other spaces,
  dashes, quotes, letter forms and invisible characters. Cargoes whose laboratories and numbers
  clash, in two spellings of each, are compared with a plain model of their mistakes.
- That another project can add the library, and handle each of its results.
- The order of the disputes, which is lot by lot.
- Reading the JSON, the wording of refusals, and the exit codes.

Totals are also compared with a model on longer generated cargoes, and with one in exact fractions
on a cargo of 20,000 lots.
