PROVISIONAL INVOICE
Contract  NI-2027-014
Barge     BG Sinar Laut 3001

Unsettled results: 8

Lot A: 4,120.350 t wet = 2,756.514 t dry + 1,363.836 t water
  Seller  Kendari Assay  certificate KA-1101
  Result    Seller %  Buyer %  Tolerance  Umpire %  Figure %  Used
  nickel      1.8600        -     0.0500         -   1.86000  seller, buyer awaited
  moisture   33.1000        -     0.5000         -  33.10000  seller, buyer awaited
  Fe         18.6000        -     0.5000         -  18.60000  seller, buyer awaited
  P           0.0060        -     0.0020         -   0.00600  seller, buyer awaited

Lot B: 3,385.720 t wet = 2,193.947 t dry + 1,191.773 t water
  Seller  Kendari Assay  certificate KA-1102
  Result    Seller %  Buyer %  Tolerance  Umpire %  Figure %  Used
  nickel      1.9400        -     0.0500         -   1.94000  seller, buyer awaited
  moisture   35.2000        -     0.5000         -  35.20000  seller, buyer awaited
  Fe         19.4000        -     0.5000         -  19.40000  seller, buyer awaited
  P           0.0080        -     0.0020         -   0.00800  seller, buyer awaited

Cargo: 7,506.070 t wet = 4,950.461 t dry + 2,555.609 t water
  nickel     1.89545%  of dry mass
  moisture  34.04723%  of wet mass
  Fe        18.95454%  of dry mass
  P          0.00689%  of dry mass

Price in US dollars
  Contained nickel  93.834 t at 16,250.00 per t, 19% payable    289,712.48
  Bonus, nickel     3.00 per dry t for each 0.1% above 1.8%      14,175.65
  Penalty, Fe       0.50 per dry t for each 1% above 18%         -2,362.71
  Penalty, P        0.20 per dry t for each 0.001% above 0.01%        0.00
  Total                                                         301,525.42
  Advance           90% share                                   271,372.88
  Due now                                                       271,372.88
