# Nickel ore cargo invoice

This library and its small command work out what a buyer owes a mine for a barge of nickel ore.

The ore is shipped wet, in *lots*, which are batches that are weighed and sampled separately. The
seller and the buyer each have a laboratory test every lot for nickel, moisture and impurities, and
report its results on a *certificate*. Two results are averaged if their gap is within the
contract's *tolerance*. A wider gap is a *dispute*, and there's no final invoice until a third
laboratory, the *umpire*, settles it with a figure of its own.

## Making a final invoice

Build the command in this folder:

    stet build src/nickel-invoice/main.stet -o tmp/nickel-invoice

Then give it a contract and a cargo. [The whole invoice](examples/invoice.txt) shows every result
that was used, and this is how it ends:

```console
$ tmp/nickel-invoice examples/contract.json examples/settled.json | tail -n 6
Price in US dollars
  Contained nickel  91.862 t at 16,250.00 per t, 19% payable    283,623.93
  Bonus, nickel     3.00 per dry t for each 0.1% above 1.8%       8,961.58
  Penalty, Fe       0.50 per dry t for each 1% above 18%         -2,726.44
  Penalty, P        0.20 per dry t for each 0.001% above 0.01%        0.00
  Total             owed by the buyer                           289,859.07
```

Before the umpire had reported, the same barge got a list of its disputes instead:

```console
$ tmp/nickel-invoice examples/contract.json examples/disputed.json
NO FINAL INVOICE: these results need an umpire
Lot  Result  Seller %  Buyer %     Gap  Tolerance
B    nickel    1.9400   1.8100  0.1300     0.0500
```

The command exits with 0 for an invoice, 1 if an umpire is needed, 2 if it refuses the input, and 3
if its output couldn't be written.

## Writing the two files

Both files are JSON. Results, thresholds, ranges and shares are percentages from 0 to 100, and
tolerances and steps are percentage points, all with up to four digits after the point. Dollar
amounts may have two, and weights are whole kilograms.

### The contract

This is [examples/contract.json](examples/contract.json):

```json
{
  "reference": "NI-2027-014",
  "nickel": {
    "tolerance": 0.05,
    "range": { "from": 0.5, "to": 3 },
    "usd_per_tonne": 16250.00,
    "payable": 19,
    "bonuses": [{ "above": 1.80, "step": 0.10, "usd_per_dry_tonne": 3.00 }]
  },
  "moisture": { "tolerance": 0.5, "range": { "from": 15, "to": 55 } },
  "impurities": [
    {
      "name": "Fe",
      "tolerance": 0.5,
      "range": { "from": 5, "to": 50 },
      "penalty": { "above": 18, "step": 1, "usd_per_dry_tonne": 0.50 }
    },
    {
      "name": "P",
      "tolerance": 0.002,
      "penalty": { "above": 0.01, "step": 0.001, "usd_per_dry_tonne": 0.20 }
    }
  ],
  "umpires": ["Jakarta Referee Lab", "Makassar Lab"],
  "provisional_share": 90
}
```

Each lot's moisture splits its weight into dry ore and water, and the cargo's grades are its lots'
results, weighted by dry mass. The buyer pays the `payable` share of `usd_per_tonne` for the nickel
in the dry ore. Each bonus adds, and each penalty takes off, `usd_per_dry_tonne` for every `step` by
which the cargo's grade is `above` its threshold. Part of a step counts in proportion.

These fields are optional, and all the others are required.

| Field | What it does |
|-|-|
| `bonuses`, `impurities` | Without them, only the nickel is priced. |
| `range` | Any laboratory's figure outside it is refused. Both ends are inside it. |
| `umpires` | Only these laboratories may umpire. The list can't be empty. |
| `provisional_share` | It allows a provisional invoice, and has to be above 0. |
| `reject_below`, in `nickel` | A lot with less nickel than this limit is shown, but isn't billed. Try [contract-with-limit.json](examples/contract-with-limit.json) with [poor.json](examples/poor.json). |

A figure below the range is a mistake and not a rejection, so start the nickel range low enough for
any ore that could really be loaded.

### The cargo

This is [examples/settled.json](examples/settled.json):

```json
{
  "barge": "BG Sinar Laut 3001",
  "lots": [
    {
      "name": "A",
      "wet_kg": 4120350,
      "seller": {
        "laboratory": "Kendari Assay", "number": "KA-1101",
        "nickel": 1.86, "moisture": 33.10, "impurities": { "Fe": 18.60, "P": 0.006 }
      },
      "buyer": {
        "laboratory": "Smelter Lab", "number": "SL-7731",
        "nickel": 1.83, "moisture": 33.40, "impurities": { "Fe": 18.90, "P": 0.007 }
      }
    },
    {
      "name": "B",
      "wet_kg": 3385720,
      "seller": {
        "laboratory": "Kendari Assay", "number": "KA-1102",
        "nickel": 1.94, "moisture": 35.20, "impurities": { "Fe": 19.40, "P": 0.008 }
      },
      "buyer": {
        "laboratory": "Smelter Lab", "number": "SL-7732",
        "nickel": 1.81, "moisture": 35.60, "impurities": { "Fe": 19.70, "P": 0.008 }
      },
      "umpire": {
        "laboratory": "Jakarta Referee Lab", "number": "JR-0420",
        "nickel": 1.88
      }
    }
  ]
}
```

Moisture is a share of the wet mass, and the other results are shares of the dry mass. Both parties
have to report nickel, moisture and each of the contract's impurities, spelled exactly as it's
spelled there. These fields are optional, and all the others are required.

| Field | What it does |
|-|-|
| `umpire` | This certificate only has to report what's in dispute. |
| `impurities` | A party may leave it out if the contract lists none. |
| `buyer` | Only a provisional invoice can do without it, or without some of its results. |
| `payments`, beside `lots` | It's a list such as `[{"reference": "TT-1", "usd": 200000.00}]`. Each amount is above 0, and is the buyer's unless it has `"by": "seller"`. |

With payments, as in [umpired.json](examples/umpired.json), the final invoice ends with the balance,
which is the total less what's been paid. The seller owes a negative one.

## Making a provisional invoice

A provisional invoice bills an *advance*, which is the contract's `provisional_share` of the total,
before every result is settled. At loading, only the seller has reported:

```console
$ tmp/nickel-invoice --provisional examples/contract.json examples/loading.json | tail -n 3
  Total                                                         301,525.42
  Advance           90% share                                   271,372.88
  Due now                                                       271,372.88
```

[The invoice](examples/provisional.txt) uses a marked *stand-in* for each unsettled result. Until
the buyer reports, that's the seller's figure, even if an umpire has reported. In a dispute, as in
[arrived.json](examples/arrived.json), it's the lower nickel, or the higher moisture or impurity.
What's due now is the advance less what's been paid. Neither is ever below zero, so any refund waits
for the final invoice.

## What's refused, and what isn't caught

A mistake in the files is reported before any dispute, and of several, one is named. Besides a
missing result or one outside its range, these are refused:

- A lot's name, a payment's reference, a certificate, an impurity or an identical bonus is listed
  twice. A certificate is known by its laboratory and number, so enter a report on several lots with
  each line's number, as "KA-1101/2". The parties can't share a joint certificate.
- An umpire isn't on the contract's list, or is a laboratory that either party used on any lot.
- The nickel limit or a threshold is neither 0 nor inside its result's range.
- A name, a number or a reference has no letter or digit.
- The cargo has no dry ore to bill, or is *too large*: its billed kilograms or an amount in cents
  doesn't fit in a signed 64-bit number.

These checks have limits:

- Case, spaces, punctuation and symbols don't make a new name, so "TT-1" is "tt 1", though a break
  between two digits counts except in a laboratory's name. Any other spelling is new, such as
  "TT-01" or a look-alike letter from another alphabet, so what's entered under it counts again.
- A party's laboratory can umpire under a second name, such as "PT Kendari Assay", unless the
  contract has a list of umpires that leaves out the name on the umpire's certificate.
- A figure for "FE" isn't used for "Fe", or held to its range.
- A slipped decimal point is priced if there's no range, or if it's still inside the range. A
  weight, a tolerance, a step and a share have no range.
- Only the command refuses a dollar amount such as `200.000`. A program that reads it from JSON and
  calls the library gets 200.00.

## Using the library

Add it to your project with `stet add DIR mine/nickel_invoice`, where DIR is this folder. You can
build a `Contract` and a `Cargo` in code, or read them from JSON.

```stet
import mine/nickel_invoice { AwaitingUmpire, Cargo, Contract, Invoice }

pub fn summary(contract: Contract, cargo: Cargo) -> Text {
  invoice = Invoice.issue(contract, cargo) catch AwaitingUmpire { disputes } {
    return "results that need an umpire: {disputes.size}"
  }

  "{invoice.blend.mass.dry_kg} dry kg at {invoice.blend.nickel}% nickel: ${invoice.pricing.total}"
}
```

`Invoice.issue` can also fail with a `Mistake` or `TooLarge`. `ProvisionalInvoice.issue` returns a
type of its own, and has `NoProvisionalShare` in place of `AwaitingUmpire`. `invoice_text`,
`provisional_text` and `disputes_text` write the results out, and
[nickel_invoice.stet](nickel_invoice.stet) lists all that you can use.

## What's proved

These hold for every contract and cargo that the library is given.

- There's no final invoice while a dispute is open. Unless there's a mistake to report, every
  dispute is listed once, with its own lot and figures, and nothing else is.
- Neither invoice is issued with a needed result missing, a figure or a term that its range rules
  out, a barred umpire, or a repeated lot, certificate, payment or bonus. The mistake that's named
  is really there.
- Any other cargo gets its invoice, unless it has no dry ore to bill or is too large. A provisional
  one needs a share, but never waits for the buyer or an umpire. Issuing either never panics.
- No cargo is too large with up to 500,000 t of ore, metal at up to $1,000,000 a tonne, up to 100
  bonuses and 100 penalties of up to $1,000 a dry tonne for each step, and up to $1 trillion of
  payments and refunds.
- Each lot appears once, and its dry mass plus water is its weighed mass. Each of its figures is the
  average, the umpire's or the stand-in that the rules call for, and is inside its range. A final
  invoice has no stand-in, and no settled figure would change if the parties swapped results.
- A lot is left out just when its nickel figure is below the limit. The cargo's masses, grades and
  total are then what the other lots alone would give, and its nickel and impurity grades are
  weighted by dry mass.
- The nickel's value, each bonus and penalty, the total, the advance, what's due now and the balance
  are as described above, correctly rounded. Each payment is credited once, and neither a payment
  nor the provisional share changes a total.
- Once every result is settled, both invoices have the same figures, masses, grades and total.

The proofs rely on the claims of Stet's own libraries, and on checks that are made as a file is
read. Those refuse a value that its field can't hold, such as a percentage above 100, a blank name
or a repeated impurity. Code that builds such a value itself panics there.

## What's only tested

- Reading the JSON, the wording of refusals, which of several mistakes is named, and the exit codes
  are tested by examples.
- Every printed line is compared with a plain model, which covers the order of the disputes and the
  count of unsettled results. Its generated papers have up to four lots, four payments, three
  bonuses and three impurities. Examples check the columns, and that a name can't forge a line.
- It's proved that identical names count as one, but which other spellings do, and which names are
  blank, is only tested. The tests try generated names, each letter's case, and Unicode's spaces,
  punctuation marks and symbols, though only a few of the symbols that show one letter, such as Ⓐ.
- A script calls the library from another project, and checks that it can't use a provisional
  invoice as a final one.
- Another compares the amounts for 20,000 lots and 20,000 payments with exact fractions.

`stet prove --thorough` checks the proofs, and `stet test --thorough --scripts` runs the tests.
[NOTES.md](NOTES.md) has the finer rules.
