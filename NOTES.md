# Notes

## Open questions about the spec

None.

## Rules that must always hold

The claims in src/invoice.stet refer to these by number.

1. Results within the tolerance are averaged, wider gaps take the umpire's figure, and nothing else
   settles a result. While a wider gap has no umpire's figure, even on a rejected lot, there's no
   final invoice. Every such dispute is listed once, with its own lot and figures, and nothing else
   is.
2. Cargo grades are weighted by dry mass.
3. For every lot, dry mass plus water equals the weighed mass to the kilogram.
4. Every lot is on the invoice exactly once, with each result that was used. It's left out just when
   its nickel figure is below the contract's limit, and the cargo's weights, grades and total are
   what the accepted lots alone would give.
5. To the cent, the total is the metal's value plus the bonuses less the penalties, and is also
   what's been paid plus the final balance. Every payment is credited exactly once, and neither a
   payment nor the provisional share changes a total.
6. No lot, payment or certificate counts twice, and no invoice rests on an umpire that either party
   used on any lot, or that the contract's list leaves out. Retyping a name with spaces, punctuation
   or symbols that count for nothing doesn't get around this.
7. No invoice is issued under a contract with a repeated bonus, or from papers with a result, a
   limit or a threshold that the contract's range rules out. That goes for every reported figure,
   used or not, and a range never changes one. Every lot's papers have to be complete and sound,
   billed or not.
8. Sound papers with no open dispute get a final invoice, unless their accepted lots have no dry ore
   or they're too large. If the contract has a provisional share, they get a provisional one on the
   same terms, even with disputes open or the buyer's results missing.
9. A provisional invoice can't be passed off as a final one. Its stand-ins are marked, are never
   called settled, and never reach a final invoice. Once every result is settled, it has the final
   one's masses, grades and total.
10. What a provisional invoice asks for is never below zero, and never takes what's been paid above
    the advance.

## Other rules

### Settling and pricing

- The umpire's figure is final, even if it's outside both parties' results. If the parties agree,
  it's shown but isn't used.
- A bonus or a penalty goes by the cargo's grade, so a clean lot can make up for a dirty one. Ore
  below a bonus's threshold has no deduction, and ore below a penalty's earns no credit.
- Bonuses that differ in their threshold, step or amount add up. Even one of 0.00 can't be repeated.
- Dry mass and contained nickel are rounded to the kilogram, cargo grades to five places, and each
  amount to the cent. A half is rounded up. Averages aren't rounded. Each figure is worked out from
  the rounded ones that the invoice shows, so it can be checked by hand.
- The cargo's moisture is its water over its wet mass. It's shown, but doesn't enter the price.
- What's been paid, the balance and what's due now can make a cargo too large. The weight that's
  left out can't, and nor can a running sum of the payments, so their order doesn't matter. A
  provisional invoice goes by its own figures here, stand-ins included.

### Totals and payments

- If the penalties exceed the cargo's value, the total is negative. The total's line says who owes
  it only on a final invoice with no payments.
- If there are payments, a line after them gives what's been paid, which is the buyer's less the
  seller's. If the seller has paid more, the difference is due now on top of the advance, even if
  the advance is 0.00.

### Lots that are left out

- Such a lot keeps its place, and ends with a line that gives the limit. That begins "Left out for
  now" if its nickel is a stand-in, since the final invoice may yet accept it. Otherwise it begins
  "Rejected", even if the lot's other results aren't settled. Those still count as unsettled.
- The cargo's "Left out" line gives their wet weight, and is there even if they weigh nothing.

### Names

- In a lot's or a laboratory's name, a certificate's number or a payment's reference, invisible
  characters and forms such as full-width letters don't count. A symbol that shows one letter, such
  as Ⓐ, ⒜ or a Chinese radical, is that letter, and ₂ is 2. Any other symbol, such as № or ℃, counts
  for nothing, so "№ 5" is "#5" and not "No 5". So do the apostrophes that Unicode counts as
  letters, such as ʼ (U+02BC), and an accent that's on no letter. The dotless ı (U+0131) isn't I.
- Any run of spaces, punctuation and symbols between two digits is one break, so the lot "1-11" is
  "1/11", but isn't "11-1" or "111".
- Names are printed as they were typed.
- A payment's reference can't be repeated even by the other party. Two laboratories may use one
  certificate number, and both parties may use one laboratory.
- An umpire's laboratory has to be allowed even if its figures aren't needed.

### Impurities

- An impurity that the contract doesn't list isn't settled, shown or priced, and has no range. Its
  figure still has to be from 0 to 100 with at most four places, or the cargo is refused.
- In a contract or on a certificate, two impurities are a repeat if their names differ only in
  surrounding spaces, the kind or number of spaces between words, invisible characters, the kind of
  dash or quote, or forms such as full-width letters and subscripts. Punctuation counts, and so does
  case, since Co isn't CO.
- A contract can't list an impurity whose name reads as "nickel" or "moisture", in any case, since
  two results on the invoice would then have the same label.

### Reading the files

- An unknown field is refused, so that a misspelling can't change the price.
- A `null` for a range, the nickel limit, the list of umpires, the provisional share or a buyer's
  certificate is the same as leaving it out.
- A step has to be above 0, and a range's `from` can't be above its `to`. A provisional share of 0
  is refused even for a final invoice.
- The command counts a dollar amount's digits after the point as they're written, in quotes too, and
  up to any exponent. So `"200.000"` and `2.000e5` are refused, and `2.00e5` isn't.

### What a refusal says

- A value that its field can't hold is refused by that field's name.
- For a figure outside its range, it gives the lot, whose result it is, what was measured, the
  figure and the range. For a limit or a threshold, it gives the term, its figure, the result and
  the range.
- For an umpire, it names the lot and the laboratory.
- For a repeat, it gives a certificate and both its places, a payment's reference in both spellings
  if they differ, or a bonus's amount, step and threshold.
- A lot with no buyer's certificate is refused a final invoice for its missing nickel result.
- For a cargo with no dry ore to bill, it gives the nickel limit whenever a lot was left out, even
  one with no dry ore of its own. For a final invoice, any dispute is reported before this.
