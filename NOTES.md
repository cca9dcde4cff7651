# Notes

## Open questions about the spec

None.

## Rules that must always hold

1. Results within the tolerance are averaged, wider gaps take the umpire's figure, and nothing else
   settles a result. While a wider gap has no umpire's figure, even on a rejected lot, there's no
   final invoice. Every such dispute is listed once, with its own lot and figures, and nothing else
   is.
2. Cargo grades are weighted by dry mass.
3. For every lot, dry mass plus water equals the weighed mass to the kilogram.
4. Every lot is on the invoice exactly once, with each result that was used. It's left out just when
   its nickel figure is below the contract's limit, and the cargo's weights, grades and total are
   what the accepted lots alone would give.
5. To the cent, the total is the metal's value plus the bonuses less the penalties, and is also
   what's been paid plus the final balance. Every payment is credited exactly once, and neither a
   payment nor the provisional share changes a total.
6. No lot, payment or certificate counts twice, and no invoice rests on an umpire that either party
   used on any lot, or that the contract's list leaves out. Retyping a name with spaces, punctuation
   or symbols that count for nothing doesn't get around this.
7. No invoice is issued under a contract with a repeated bonus, or from papers with a result, a
   limit or a threshold that the contract's range rules out. That goes for every reported figure,
   used or not, and a range never changes one. Every lot's papers have to be complete and sound,
   billed or not.
8. Sound papers with no open dispute get a final invoice, unless their accepted lots have no dry ore
   or they're too large. If the contract has a provisional share, they get a provisional one on the
   same terms, even with disputes open or the buyer's results missing.
9. A provisional invoice can't be passed off as a final one. Its stand-ins are marked, are never
   called settled, and never reach a final invoice. Once every result is settled, it has the final
   one's masses, grades and total.
10. What a provisional invoice asks for is never below zero, and never takes what's been paid above
    the advance.

## Other rules

- The umpire's figure is final, even if it's outside both parties' results.
- A bonus or a penalty goes by the cargo's grade and not by each lot's, so a clean lot can make up
  for a dirty one.
- If the penalties exceed the cargo's value, the total is negative. The total's line says who owes
  it only on a final invoice with no payments.
- After the payments, a line gives what's been paid, which is the buyer's less the seller's. With no
  payments, that line is left out.
- If the seller has paid more than the buyer, the difference is due now on top of the advance, even
  if the advance is 0.00.
- The refusal of a repeated payment gives both spellings of its reference, if they differ.
- A share has up to four places and is at most 100. A contract with a share of 0 is refused even for
  a final invoice.
- A range needs both ends, and `from` can't be above `to`. The refusal of a figure names the lot,
  whose result it is, what was measured, the figure and the range.
- Dry mass and contained nickel are rounded to the kilogram, cargo grades to five places, and each
  amount to the cent. A half is rounded up. Averages aren't rounded.
- Each figure is worked out from the rounded figures that the invoice shows, so it can be checked by
  hand.
- The cargo's moisture is its water over its wet mass. It's shown, but doesn't enter the price.
- An umpire's result for something that the parties agree on is shown, but isn't used.
- The refusal of an umpire names the lot and the laboratory.
- A `null` for a range, the nickel limit, the list of umpires, the provisional share or a buyer's
  certificate is the same as leaving it out.
- A lot has at most one umpire's certificate, which only has to report what's in dispute.
- The seller has to report nickel, moisture and every impurity in the contract, and for a final
  invoice so does the buyer. A lot with no buyer's certificate is then refused for its missing
  nickel result.
- An impurity that the contract doesn't list isn't settled, shown or priced, and has no range. Its
  figure still has to be from 0 to 100 with at most four places, or the cargo is refused.
- The command counts a dollar amount's digits after the point as they're written, in quotes too, and
  up to any exponent. So `"200.000"` and `2.000e5` are refused, and `2.00e5` isn't.
- The refusal of a limit or a threshold gives the term, its figure, the result and the range. That
  of a repeated bonus gives its amount, step and threshold. A bonus of 0.00 can't be repeated either.
- In a lot's or a laboratory's name, a certificate's number or a payment's reference, a symbol that
  shows one letter, such as Ⓐ, ⒜ or a Chinese radical, is that letter, and ₂ is 2. Any other symbol,
  such as № or ℃, counts for nothing, so "№ 5" is "5" and not "No 5". So do the apostrophes that
  Unicode counts as letters, such as ʼ (U+02BC), and an accent that's on no letter.
- The refusal of a repeated certificate names it and both places.
- The barge's name, and the contract's reference, umpires and impurities, need a letter or digit too.
- A certificate has to spell an impurity exactly as the contract does. Neither may have two
  impurities whose names read the same. Those are compared without regard to surrounding spaces, the
  kind or number of spaces between words, invisible characters, the kind of dash or quote, or forms
  such as full-width letters and subscripts. Punctuation counts, and so does case, since Co isn't CO.
- A buyer's figure under another spelling, such as "FE", counts as not reported. A provisional
  invoice then uses the seller's, marked "seller, buyer awaited", and a final one is refused.
- A contract can't list an impurity whose name reads as "nickel" or "moisture", in any case, since
  two results on the invoice would then have the same label.
- A cargo with no lots, or no dry ore, is refused. So is one whose accepted weight in kilograms, or
  any amount in cents, doesn't fit in a signed 64-bit number. That includes what's been paid, the
  balance and what's due now, but not the weight that's left out. Nor does it include a running sum
  of the payments, so their order doesn't matter. A provisional invoice goes by its own figures
  here, stand-ins included.
- The refusal for having no dry ore gives the nickel limit whenever a lot was left out, even one
  with no dry ore of its own. For a final invoice, any dispute is reported first.
- The "Left out" line is there whenever a lot is left out, even one that weighs nothing.
- A provisional invoice says "Rejected" once a lot's nickel is settled, even if its other results
  aren't. Those still count as unsettled.
- An unknown field in a JSON file is refused, so that a misspelling can't change the price.
- Ore below a bonus's threshold is paid for its metal with no deduction, and ore below a penalty's
  threshold earns no credit.
