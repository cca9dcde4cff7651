# Notes

## Open questions about the spec

None.

## Rules that must always hold

1. There's no final invoice while any result differs by more than the contract's tolerance and has
   no umpire's result.
2. Results within the tolerance are averaged, and wider gaps take the umpire's figure. Nothing else
   decides a result.
3. For every lot, dry mass plus water equals the weighed mass to the kilogram.
4. Cargo grades are weighted by dry mass.
5. Every lot is billed exactly once, and the invoice identifies each result that it used.
6. The total is the metal's value plus the bonuses less the penalties, to the cent.
7. No invoice rests on an umpire that either party used, on any lot of the cargo, or that the
   contract's list leaves out.
8. A blocked invoice lists every open dispute, once, with its own lot and figures, and nothing else.
9. Sound papers with no open dispute get an invoice, unless they have no dry ore or are too large.
10. No invoice is issued from papers with a figure outside the contract's range for it, whoever
    reported it and whether or not it would be used. A range never changes a figure.
11. No invoice rests on a certificate that's used twice, in any lot or role.

## Other rules

- The umpire's figure is final, even if it's outside both parties' results.
- A bonus or a penalty goes by the cargo's grade and not by each lot's, so a clean lot can make up
  for a dirty one.
- If the penalties exceed the cargo's value, the total is negative, and is owed by the seller.
- A range needs both ends, and `from` can't be above `to`. The refusal of a figure names the lot,
  whose result it is, what was measured, the figure and the range.
- Dry mass and contained nickel are rounded to the kilogram, cargo grades to five places, and each
  amount to the cent. A half is rounded up. Averages aren't rounded.
- Each figure is worked out from the rounded figures that the invoice shows, so it can be checked by
  hand.
- The cargo's moisture is its water over its wet mass. It's shown, but doesn't enter the price.
- An umpire's result for something that the parties agree on is shown, but isn't used.
- The refusal of an umpire names the lot and the laboratory.
- A `null` for a range or for the list of umpires is the same as leaving it out.
- A lot has at most one umpire's certificate, which only has to report what's in dispute.
- Both parties have to report nickel, moisture and every impurity in the contract. Other impurities
  on a certificate are ignored, and have no range.
- Lot and laboratory names are compared without regard to case, surrounding spaces, the kind or
  number of spaces between words, invisible characters, the kind of dash or quote, or forms such as
  full-width letters and subscripts. Laboratories' names are also compared without any spaces,
  punctuation or symbols, so "PT. Mine Lab" is "PT MineLab".
- Certificates' numbers are compared as lots' names are. The refusal of a repeated certificate names
  it and both places.
- A name or a certificate's number is blank, and is refused, if it has only spaces and invisible
  characters.
- A certificate has to spell an impurity exactly as the contract does. Neither may have two
  impurities whose names read the same. Those are compared as lots' names are, except that case
  counts, since Co isn't CO.
- A contract can't list an impurity whose name reads as "nickel" or "moisture", in any case, since
  two results on the invoice would then have the same label.
- A mistake in a lot's papers is reported before any dispute. There's no provisional invoice.
- A cargo with no lots, or no dry ore, is refused. So is one whose total weight in kilograms, or any
  amount in cents, doesn't fit in a signed 64-bit number.
- An unknown field in a JSON file is refused, so that a misspelling can't change the price.
- Ore below a bonus's threshold is paid for its metal with no deduction, and ore below a penalty's
  threshold earns no credit.
