# Reviews

## 2027-01-07, at b07974b

**No bug found.**

### What was tried

- 4,000 random cargoes, through the command as both kinds of invoice, against a new model in exact
  fractions. They had gaps at the tolerance and just beyond it, nickel at and around the limit,
  missing results, lots of 0 or 1 kg, 100% moisture, and refunds. Every exit code, cargo mass, total,
  advance and balance agreed, and so did the numbers of lots left out and of unsettled results.
- Odd JSON: exponents, numbers as text, huge numbers, nulls, repeated and misspelled fields, a
  byte-order mark, UTF-16, a file cut short, two documents in one file, and the two files swapped.
- Names with line breaks, escapes, direction marks, Chinese, and 200,000 combining marks.
- A link, a slow pipe, a folder, the program's own output as its input, and a full or closed output.
- Size: 200,000 lots with 200,000 payments take 3 s, and 20,000 impurities take 0.2 s.
- A caller in another project, which can't change an invoice or put a bad value into its papers.

### For the owner to decide

These are gaps that README.md or NOTES.md names, and that could hurt a user. Each was run with
examples/contract-with-limit.json. The right total for settled.json is 289,859.07.

1. **A payment or a lot that's retyped with other punctuation counts twice.** In umpired.json, add
   TT-1's 200,000.00 again as "TT 1". The balance goes from 18,486.19 owed by the buyer to
   181,513.81 owed by the seller, with no warning. "TT1", "TT - 1" and "TT-1." are new references
   too. In settled.json, a copy of lot A named "A.", with certificates "KA 1101" and "SL 7731", makes
   the total 449,213.93. In disputed.json, lot B's seller's certificate entered as the buyer's,
   numbered "KA 1102", hides the dispute and gives a final 298,441.96. Should such near repeats be
   refused, or warned of? NOTES.md also says that the kind of dash or quote doesn't matter, which
   holds only for the common ones: lots named `"A"` and `„A“`, `«A»` or `「A」` are different lots.
2. **A party's laboratory can umpire under a second name, even with a list of umpires.** In
   settled.json, make lot B's buyer's laboratory "PT Jakarta Referee Lab", and have the listed umpire,
   "Jakarta Referee Lab", find the buyer's 1.81. The final invoice is issued, for 280,543.31. Without
   the "PT", it's refused. README.md said that a list shuts second names out, and is corrected.
   Should the contract also list the parties' laboratories?
3. **A rejected lot can still hold up the final invoice** (the open question in NOTES.md). In
   poor.json, make lot B's buyer's moisture 37. The command asks for an umpire, though any figure
   would leave the total at 159,353.67. If the buyer didn't test that lot's impurities, it exits
   with 2. If both parties find 0.4% nickel, which is below the range, the cargo is refused, where
   the ticket would have the lot rejected.
4. **A buyer's impurity under another spelling is ignored by a provisional invoice.** In
   settled.json, give lot A's buyer `"FE": 30` for its Fe. Due now is 261,058.82, and with `"Fe": 30`
   it's 246,949.60. The row says "buyer awaited". `"FE": 60` isn't refused for its range either.
5. **A slipped decimal point is priced where there's no range, and a weight can't have one.** In
   settled.json, an extra 0 on lot A's `wet_kg` makes the total 1,724,038.12. With the nickel range
   removed, an umpire's 18.8 for 1.88 makes it 2,542,664.03.
6. **An advance can be billed on a lot that the umpire has found to be below the limit.** In
   settled.json, remove lot B's buyer's certificate, and make its umpire's nickel 1.2. The seller's
   1.94 stands in, so due now is 268,597.76, where lot A alone gives 143,418.30.

## 2027-01-07, a second review, at 0e01fee

**One bug found,** in how laboratories' names are compared. It takes an uncommon character. Nothing
was wrong in the arithmetic or in what's printed. Each case below was run with
examples/contract-with-limit.json.

### Bug: some symbols, such as ™ or ´, make one laboratory count as two

NOTES.md says that laboratories' names are compared "without any spaces, punctuation or symbols".
That holds for ® and ©, but not for ™, ℠, or the ´ (U+00B4) that people type for an apostrophe. So a
final invoice is issued, with no warning, against rules 7 and 11.

- **A certificate is used twice.** In disputed.json, replace lot B's buyer's certificate with a copy
  of its seller's, with the laboratory typed "Kendari Assay™". The right answer is exit 2, since
  KA-1102 is used twice, and "Kendari Assay®" gets that. The program misses the dispute, and issues
  a final invoice for 298,441.96. It does the same if the two laboratories are "Ma'ruf Lab" and
  "Ma´ruf Lab", though it refuses "Ma’ruf Lab".
- **A lot is billed twice.** In settled.json, add a copy of lot A named "C", with ™ after both
  laboratories' names. The right answer is exit 2, for the same reason. The program bills 449,213.93.
- **A party's laboratory umpires.** In settled.json, make lot B's buyer's laboratory "Jakarta Referee
  Lab™", and its umpire's nickel 1.81. The right answer is exit 2, since the umpire is the buyer's
  own laboratory, and the name with ® gets that. The program bills 280,543.31.
- **An agreed umpire is refused.** In settled.json, make the umpire "Jakarta Referee Lab™". The right
  answer is the invoice for 289,859.07, as with ®. The program exits with 2, and says that it isn't
  one of the contract's umpires.

The last case also fails with №, ¨, ¯, ¸, ˜, ‾ and ￣, among others.

### What was tried

- About 8,800 punctuation marks, symbols, spaces and control characters in an umpire's name, which is
  all that Unicode 14 has. Also 3,016 pairs of a letter's cases in lots' names.
- Every printed line of both invoices and of the disputes, against a new model in exact fractions, on
  3,000 random contracts and cargoes. They had up to 12 lots, 6 impurities and 5 bonuses, terms from
  0 to 100%, shuffled fields, and weights and payments up to the 64-bit limit. All 6,000 runs agreed,
  including about 800 that were refused as too large.
- Slips in the contract and in payments, a decimal comma, and exponents that could wrap around.
- Options that are misplaced, repeated or cut short, too many or too few files, a file's name that
  isn't UTF-8, and 500 runs while the cargo's file was being replaced.
- Size: 100,000 lots with Chinese names and 400,000 disputes take under 2 s, listed or as stand-ins.
- A caller that writes its papers as JSON and reads them back, changes them after an invoice is
  issued, pays what's due until nothing is owed, and has 100,000 lots at or 0.00005 below the limit.

### For the owner to decide

These are in addition to the first review's six. The right total for settled.json is 289,859.07.

1. **An amount with an Indonesian thousands point is read as a thousandth of itself.** In
   umpired.json, write TT-1's amount as `200.000`. It's credited as 200.00, and the balance goes from
   18,486.19 to 218,286.19. A price of `16.250` makes settled.json's total 6,518.76. A weight written
   that way is refused. Should an amount with three places be refused too, even if the last is 0?
2. **A percentage in the contract that's written as a fraction is priced.** Ranges cover only the
   laboratories' figures. With `"reject_below": 0.015`, poor.json's lot B is billed, for 234,980.19
   in place of 159,353.67, and the invoice doesn't show the limit, since no lot is below it. With the
   bonus `"above": 0.018`, settled.json comes to 553,818.30.
3. **A bonus that's pasted in twice is paid twice.** Settled.json then comes to 298,820.65. A
   repeated lot, payment, certificate or impurity is refused. Should an identical bonus be?
4. **An umpire's figure is trusted however far it is from both parties'.** In settled.json, 2.88 for
   1.88 is inside the range, and makes the total 423,008.48, where the parties found 1.94 and 1.81.
   That rule was settled before there was a nickel limit. Now 1.08 for 1.88 also rejects all of lot
   B, and makes the total 159,353.67. Should the invoice warn of such a figure?
5. **A cargo doesn't name its contract,** so the wrong contract's file gives a final invoice. Under
   another contract at 18,000 a tonne, settled.json comes to 320,403.18.
6. **An impurity that the contract doesn't list can still bar an invoice,** though NOTES.md calls it
   ignored. Give lot A's seller `"Hg": 0.00005`, and the cargo is refused for its fifth place. The
   refusal says `lots[0].seller.impurities.*`, and doesn't name the impurity.
7. **The Turkish ı isn't matched with its capital, I.** It was the only such pair. With no list of
   umpires, "IŞIK LAB" can umpire a lot that "Işık Lab" tested for the buyer.
