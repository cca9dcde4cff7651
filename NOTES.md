# Notes

## Open questions about the spec

1. **Is the umpire's figure final?** The spec says that a wider gap calls for "a third laboratory's
   figure", so that figure is used as it stands, even if it's outside both parties' results. Some
   contracts use the middle result of the three, or average the umpire's with the closer party's.
2. **How are the price, the bonuses and the penalties shaped?** The spec gives no formula. Here the
   buyer pays a share of the metal price for the contained nickel. A bonus or a penalty is so many
   dollars per dry tonne for each step above a threshold, with fractions pro rata. It goes by the
   cargo's grade and not by each lot's, so a clean lot can make up for a dirty one.
3. **What if the penalties exceed the cargo's value?** The total is then negative, and the invoice
   says that the seller owes it. A real contract would probably let the buyer reject the cargo.

## Rules that must always hold

1. There's no final invoice while any result differs by more than the contract's tolerance and has
   no umpire's result.
2. Results within the tolerance are averaged, and wider gaps take the umpire's figure. Nothing else
   decides a result.
3. For every lot, dry mass plus water equals the weighed mass to the kilogram.
4. Cargo grades are weighted by dry mass.
5. Every lot is billed exactly once, and the invoice identifies each result that it used.
6. The total is the metal's value plus the bonuses less the penalties, to the cent.
