# Nickel ore cargo invoice

A library that settles the seller's and the buyer's laboratory results for a barge of nickel ore,
and prices its dry weight. It comes with a small command.

    stet build src/nickel-invoice/main.stet -o tmp/nickel-invoice
    tmp/nickel-invoice examples/contract.json examples/disputed.json   # lists what needs an umpire
    tmp/nickel-invoice examples/contract.json examples/settled.json    # prints the final invoice

The second run prints [examples/invoice.txt](examples/invoice.txt). The command exits with 0 for an
invoice, 1 if an umpire is needed, 2 for bad input and 3 if the invoice or the list of disputes
couldn't be written.

## One barge, from loading to its final balance

**At loading,** only the seller has reported ([loading.json](examples/loading.json)). The contract's
`"provisional_share"` is 90, so `--provisional` bills 90% of what the seller's results come to.
[examples/provisional.txt](examples/provisional.txt) is the whole invoice, which ends:

```console
$ tmp/nickel-invoice --provisional examples/contract.json examples/loading.json | tail -n 3
  Total                                                         301,525.42
  Advance           90% share                                   271,372.88
  Due now                                                       271,372.88
```

**On arrival,** the buyer has paid that in two transfers, which are now the cargo's `"payments"`,
and has tested the ore ([arrived.json](examples/arrived.json)). Lot B's nickel is in dispute, so
there's no final invoice yet:

```console
$ tmp/nickel-invoice examples/contract.json examples/arrived.json
NO FINAL INVOICE: these results need an umpire
Lot  Result  Seller %  Buyer %     Gap  Tolerance
B    nickel    1.9400   1.8100  0.1300     0.0500
```

A new provisional invoice uses the buyer's lower figure. Its advance is less than what's been paid,
but any refund waits for the final invoice:

```console
$ tmp/nickel-invoice --provisional examples/contract.json examples/arrived.json | tail -n 6
  Total                                                         280,543.31
  Advance           90% share                                   252,488.98
  Payment TT-1      from the buyer                              200,000.00
  Payment TT-2      from the buyer                               71,372.88
  Paid so far       the buyer's less the seller's               271,372.88
  Due now                                                             0.00
```

**Once the umpire reports** ([umpired.json](examples/umpired.json)), the final invoice credits both
payments:

```console
$ tmp/nickel-invoice examples/contract.json examples/umpired.json | tail -n 5
  Total                                                         289,859.07
  Payment TT-1      from the buyer                              200,000.00
  Payment TT-2      from the buyer                               71,372.88
  Paid so far       the buyer's less the seller's               271,372.88
  Balance           owed by the buyer                            18,486.19
```

## How a cargo is priced

1. Each lot's nickel, moisture and impurities are settled one by one. If the parties' results differ
   by no more than the contract's `tolerance`, they're averaged. Otherwise the umpire's is used.
2. The settled moisture splits the lot's `wet_kg` into dry ore and water.
3. The cargo's grades are the accepted lots' grades, weighted by dry mass.
4. The contained nickel is the dry mass times the nickel grade. The buyer pays the `payable` share
   of `usd_per_tonne` for it.
5. Each bonus adds, and each penalty takes off, `usd_per_dry_tonne` for every `step` by which the
   cargo's grade is `above` its threshold. Part of a step counts pro rata.

Results and `payable` are percentages, and tolerances and steps are percentage points, all with up
to four places. Moisture is a share of the wet mass, and other results are shares of the dry mass.
The files in examples/ show every field. [NOTES.md](NOTES.md) has the finer rules.

## Lots that are too poor in nickel

The contract's nickel terms may have `"reject_below"`, a percentage from 0 to 100. A lot is rejected
if its settled nickel, unrounded, is below that, and a lot exactly at the limit is accepted. The
limit goes by each lot, and not by the cargo's grade. With no limit, every lot is accepted.

The barge is priced as if a rejected lot had never been loaded, and payments are credited against
the total that's left. The lot keeps its place on the invoice, and ends with a line that says why.
In [poor.json](examples/poor.json), lot B has 1.2% nickel:

```console
$ tmp/nickel-invoice examples/contract-with-limit.json examples/poor.json | grep -E 'Lot|Rejected|Cargo|Left|Total'
Lot A: 4,120.350 t wet = 2,750.334 t dry + 1,370.016 t water
Lot B: 3,385.720 t wet = 2,187.175 t dry + 1,198.545 t water
  Rejected: nickel is below 1.5%
Cargo: 4,120.350 t wet = 2,750.334 t dry + 1,370.016 t water
Left out: 3,385.720 t wet
  Total             owed by the buyer                           159,353.67
```

A provisional invoice goes by the nickel figure that it uses. If that's a stand-in, the line begins
"Left out for now", and the final invoice may yet accept the lot. If leaving lots out leaves no dry
ore, either invoice is refused with exit code 2, and the refusal gives the limit.

A rejected lot's papers are checked like any other's, and a dispute over any of its results still
blocks the final invoice. A figure below the contract's *range* is a mistake, and not a rejection,
so start the nickel range low enough for any ore that could really be loaded.

## Provisional invoices and payments

A provisional invoice needs a `"provisional_share"` in the contract, which is a percentage above 0.
A lot may then have no buyer's certificate, or one with only some results. Each result is taken on
its own, and the invoice says how many are unsettled.

| The result | The figure that's used | How it's marked |
|-|-|-|
| is settled | the settled figure | as on a final invoice |
| has no buyer's figure | the seller's, even if an umpire has reported | seller, buyer awaited |
| is waiting for an umpire | the lower nickel, or the higher moisture or impurity | seller, in dispute; or buyer, in dispute |

The cargo is priced from these figures by steps 2 to 5. The *advance* is the share of the total, or
0.00 if the total is negative. *Due now* is the advance less what's been paid, but never below 0.00.

A payment has a `"reference"` and an amount in `"usd"`, which is above zero and in whole cents. It's
the buyer's unless it has `"by": "seller"`, as a refund does. What's been paid is the buyer's
payments less the seller's. The final invoice's *balance* is the total less what's been paid, and is
owed by the seller if it's negative. With no payments, the final invoice ends at its total.

## Mistakes in the papers

A mistake is reported before any dispute, and the command exits with 2. Of several, one is named.
The same mistakes bar both kinds of invoice, except that only a final one needs the buyer's results.

**A payment's reference may stand only once in a cargo,** whoever paid. The same goes for a lot's
name.

**Spaces, punctuation and symbols count for nothing** when payments' references, lots' names and
certificates' numbers are compared, except that any run of them between two digits counts as one
break. So "TT-1" is "TT1", and "1-11" is "1/11", but isn't "11-1" or "111". In a laboratory's name
they never count, so "Kendari Assay™" is "Kendari Assay". Case, invisible characters and forms such
as full-width letters don't count either. Any other spelling is still a new name, such as "TT-01"
for "TT-1". Names are printed as they were typed. A name, a number or a reference with no letter or
digit, such as "-", is blank, and is refused.

**A certificate may stand only once in a cargo,** in any role. It's known by its laboratory and its
number, so two laboratories may use one number, and both parties may use one laboratory. Enter a
report on several lots with each line's number, as "KA-1101/2". A joint certificate, which would
stand for both the seller and the buyer, isn't accepted.

**An umpire may not be a laboratory that either party used** on any lot of the cargo. The contract
may also list the agreed laboratories as `"umpires"`. Every umpire's certificate must then come from
one of them, even if its figures aren't needed. Being listed never excuses a party's laboratory.
But a party's laboratory isn't recognized under a second name, such as "PT Kendari Assay" for
"Kendari Assay". A list catches that only if the name on the umpire's certificate isn't listed.

**A figure has to be inside the contract's range for it.** Beside each tolerance, the contract may
have a range, such as `"range": {"from": 0.5, "to": 3}`, which includes both ends. A seller's,
buyer's or umpire's figure outside it is refused, whether or not it would be used. A range never
changes a figure. With no range, 0 to 100 is allowed, so a slipped decimal point can be priced.

**The nickel limit, and each bonus's or penalty's threshold, has to be 0 or inside its result's
range,** ends included. That catches a percentage that's typed as a fraction, such as 0.015 for 1.5.
It doesn't catch a slip where there's no range, or in a tolerance, a step or a share (`payable` or
`provisional_share`), or one that's still inside the range.

**A bonus may stand only once in a contract.** Two with equal thresholds, steps and amounts are a
repeat, wherever they are in the list. Bonuses that differ in any of the three add up.

**A dollar amount may have at most two digits after the point,** even if they're zeros, so that
`200.000` isn't taken for 200.00. That covers payments, the metal's price, bonuses and penalties,
and the refusal names the field. Only the command makes this check. The library's callers don't get
it, since the library sees an amount's value and not how it was written. If they read `200.000` from
JSON, they get 200.00.

## Using the library

`Invoice.issue` takes a `Contract` and a `Cargo`, which you can build in code or read from JSON. It
returns an `Invoice`, or fails with `AwaitingUmpire`, a `Mistake` in the papers, or `TooLarge`. Add
it to your project with `stet add DIR mine/nickel_invoice`, where DIR is this folder, and then:

```stet
import mine/nickel_invoice { AwaitingUmpire, Cargo, Contract, Invoice }

pub fn summary(contract: Contract, cargo: Cargo) -> Text {
  invoice = Invoice.issue(contract, cargo) catch AwaitingUmpire { disputes } {
    return "results that need an umpire: {disputes.size}"
  }

  "{invoice.blend.mass.dry_kg} dry kg at {invoice.blend.nickel}% nickel: ${invoice.pricing.total}"
}
```

An `Invoice` holds each lot's certificates, results and settled figures, and the `payments`, what's
been `paid` and the `balance`. `invoice_text` writes it out, and `disputes_text` writes the
disputes.

On either kind of invoice, each lot has `is_left_out`. The `blend` is of the accepted lots, and
`left_out_kg` is the wet mass of the others. If that leaves no dry ore, the `Mistake` is
`below_limit`. A slip in the contract's terms is `term_out_of_range` or `repeated_bonus`.

`ProvisionalInvoice.issue` takes the same papers, and fails with `NoProvisionalShare`, a `Mistake`
or `TooLarge`. Its result is a type of its own, which can't be used as an `Invoice`. It has a
`Figure` for each result, which is either settled or a stand-in, and has the `advance`, `due_now`
and `unsettled_count()`. `provisional_text` writes it out. nickel_invoice.stet lists all that you
can use.

## What's proved

For every contract and cargo given to `Invoice.issue` or `ProvisionalInvoice.issue`:

**When there's a final invoice**

- Papers are *sound* if there are lots, no lot, certificate or payment's reference is listed twice,
  no umpire is a laboratory that a party used on any lot or that the contract's list leaves out,
  both parties report all that the contract calls for, no figure is outside its range, no bonus is
  listed twice, and the nickel limit and every threshold are 0 or inside any range for their result.
  Unsound papers always fail with a `Mistake`, and the mistake that's named is really there.
- A *dispute* is a gap beyond the tolerance with no umpire's result. Sound papers fail with
  `AwaitingUmpire` just when they have one. It lists every dispute once, with its own lot, figures
  and tolerance, and nothing else.
- Sound papers with no dispute get an invoice, unless their accepted lots have no dry ore or the
  cargo is too large.
- With no dry ore to bill, the `Mistake` gives the contract's nickel limit if a lot is below it.
  Otherwise it's `no_dry_ore`.
- *Too large* means that the accepted lots' weight or one of the invoice's amounts doesn't fit in 64
  bits. That never happens with up to 500,000 t of ore, metal at up to $1,000,000 a tonne, up to 100
  bonuses and 100 penalties of up to $1,000 a dry tonne for each step, and up to $1 trillion of
  payments and refunds.
- Issuing it doesn't panic.

**What the final invoice holds**

- It has the given contract and barge, and one entry for each lot given, in which dry mass plus
  water is the weighed mass.
- Each settled figure is the exact average or the umpire's figure, as the tolerance decides, from
  that lot's own certificates. It would be the same if the parties' results were swapped. It's
  inside the contract's range. So no stand-in is ever used.
- A lot is left out just when its settled nickel is below the contract's limit. The cargo's wet mass
  is the accepted lots', and with what's left out it comes to all that was weighed.
- The cargo's nickel and impurity grades are the accepted lots', weighted by dry mass.
- Each bonus and each penalty in the contract has one line, with its own analyte, rate and grade.
- The contained nickel, its value, each bonus and each penalty follow the steps above, correctly
  rounded, and the total is their exact balance. A grade that isn't above a threshold is charged
  nothing for it.
- It has the cargo's payments in their order. What's been paid counts each of them once, and what's
  been paid plus the balance is the total.

**The provisional invoice**

- It fails with `NoProvisionalShare` just when the contract has no share. Otherwise it's issued for
  all papers that are sound apart from the buyer's missing results, unless its figures leave no
  accepted dry ore or are too large, as above. Other papers fail with a `Mistake` that's really
  there.
- It has one entry for each lot given. Each figure is the one in the table above, from that lot's
  own certificates, and is inside the contract's range. Its `Figure` says which row applies.
- Which lots it leaves out, and its masses, grades and amounts, follow from those figures by the
  final invoice's rules.
- It credits each of the cargo's payments once. The advance and what's due now are as described
  above. It never asks for an amount that would take what's been paid above the total, counting a
  negative total as zero.
- Issuing it doesn't panic.

**Between invoices**

- If the same papers get both invoices, the provisional one has no stand-in, and has the final one's
  figures, masses, grades and total, and leaves out the same lots.
- Deleting the left-out lots from the papers, and the limit from the contract, doesn't change the
  cargo's masses, grades or total on either kind of invoice.
- Two invoices of one kind have the same total if their papers differ only in the share and the
  payments.

**Where the proofs stop**

- They start from a `Contract` and a `Cargo`, and end at the invoice or the failure. They say
  nothing about what's read from JSON or what's printed.
- Lots, laboratories, certificates and payments go by name. It's proved that identical names count
  as the same. Which other spellings do, such as "TT 1" for "TT-1", is only tested, and
  [NOTES.md](NOTES.md) lists them.
- Any other spelling is a new name, such as "TT-01" for "TT-1", or one with a look-alike letter from
  another alphabet. A payment or a certificate that's entered again under a new name counts again.
  A party's laboratory can umpire under a second name, unless the contract has a list of umpires
  that leaves that name out.
- An impurity counts as reported only if it's spelled exactly as in the contract. A figure for "FE"
  isn't used for "Fe", or held to its range.
- They rely on the claims of Stet's own libraries.

## What's checked as the program runs

A contract or a cargo is refused as it's read if it has a figure that its field can't hold, such as
a percentage above 100, a share or a payment of 0, a blank name, an empty list of umpires, a range
whose `from` is above its `to`, an impurity that's listed twice in the contract or on a certificate,
or a penalty for one that's called "nickel" or "moisture". The proofs rely on these checks. Code
that builds such a value itself panics there, before it asks for an invoice.

## What's only tested

- The text. Every line of both invoices and of the list of disputes is compared with a plain model,
  on generated cargoes of up to four lots and four payments, under generated contracts with up to
  three bonuses and three impurities, and with nickel limits at and around each lot's figure. The
  columns' layout, and that a name can't forge a line, are checked by examples.
- The count of unsettled results.
- Which names read the same, and which are blank. Generated names are typed again with other spaces,
  dashes, quotes, letter forms and invisible characters. Unicode's spaces, punctuation marks and
  symbols are all tried, apart from symbols that show one letter, such as Ⓐ, of which a few are.
  Cargoes whose laboratories and numbers clash, in two spellings of each, are compared with a plain
  model of their mistakes.
- That another project can add the library, and handle each of its results, and that it can't use a
  provisional invoice as a final one.
- The order of the disputes, which is lot by lot.
- Reading the JSON, with its check of an amount's digits, the wording of refusals, and the exit
  codes.

Totals are also compared with a model on longer generated cargoes, and with one in exact fractions
on a cargo of 20,000 lots and 20,000 payments, with and without a nickel limit.
