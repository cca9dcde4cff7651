# Reviews

## 2027-01-07, at b07974b

**No bug found.**

### What was tried

- 4,000 random cargoes, through the command as both kinds of invoice, against a new model in exact
  fractions. They had gaps at the tolerance and just beyond it, nickel at and around the limit,
  missing results, lots of 0 or 1 kg, 100% moisture, and refunds. Every exit code, cargo mass, total,
  advance and balance agreed, and so did the numbers of lots left out and of unsettled results.
- Odd JSON: exponents, numbers as text, huge numbers, nulls, repeated and misspelled fields, a
  byte-order mark, UTF-16, a file cut short, two documents in one file, and the two files swapped.
- Names with line breaks, escapes, direction marks, Chinese, and 200,000 combining marks.
- A link, a slow pipe, a folder, the program's own output as its input, and a full or closed output.
- Size: 200,000 lots with 200,000 payments take 3 s, and 20,000 impurities take 0.2 s.
- A caller in another project, which can't change an invoice or put a bad value into its papers.

### For the owner to decide

These are gaps that README.md or NOTES.md names, and that could hurt a user. Each was run with
examples/contract-with-limit.json. The right total for settled.json is 289,859.07.

1. **A payment or a lot that's retyped with other punctuation counts twice.** In umpired.json, add
   TT-1's 200,000.00 again as "TT 1". The balance goes from 18,486.19 owed by the buyer to
   181,513.81 owed by the seller, with no warning. "TT1", "TT - 1" and "TT-1." are new references
   too. In settled.json, a copy of lot A named "A.", with certificates "KA 1101" and "SL 7731", makes
   the total 449,213.93. In disputed.json, lot B's seller's certificate entered as the buyer's,
   numbered "KA 1102", hides the dispute and gives a final 298,441.96. Should such near repeats be
   refused, or warned of? NOTES.md also says that the kind of dash or quote doesn't matter, which
   holds only for the common ones: lots named `"A"` and `„A“`, `«A»` or `「A」` are different lots.
2. **A party's laboratory can umpire under a second name, even with a list of umpires.** In
   settled.json, make lot B's buyer's laboratory "PT Jakarta Referee Lab", and have the listed umpire,
   "Jakarta Referee Lab", find the buyer's 1.81. The final invoice is issued, for 280,543.31. Without
   the "PT", it's refused. README.md said that a list shuts second names out, and is corrected.
   Should the contract also list the parties' laboratories?
3. **A rejected lot can still hold up the final invoice** (the open question in NOTES.md). In
   poor.json, make lot B's buyer's moisture 37. The command asks for an umpire, though any figure
   would leave the total at 159,353.67. If the buyer didn't test that lot's impurities, it exits
   with 2. If both parties find 0.4% nickel, which is below the range, the cargo is refused, where
   the ticket would have the lot rejected.
4. **A buyer's impurity under another spelling is ignored by a provisional invoice.** In
   settled.json, give lot A's buyer `"FE": 30` for its Fe. Due now is 261,058.82, and with `"Fe": 30`
   it's 246,949.60. The row says "buyer awaited". `"FE": 60` isn't refused for its range either.
5. **A slipped decimal point is priced where there's no range, and a weight can't have one.** In
   settled.json, an extra 0 on lot A's `wet_kg` makes the total 1,724,038.12. With the nickel range
   removed, an umpire's 18.8 for 1.88 makes it 2,542,664.03.
6. **An advance can be billed on a lot that the umpire has found to be below the limit.** In
   settled.json, remove lot B's buyer's certificate, and make its umpire's nickel 1.2. The seller's
   1.94 stands in, so due now is 268,597.76, where lot A alone gives 143,418.30.
