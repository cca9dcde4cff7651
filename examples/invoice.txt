FINAL INVOICE
Contract  NI-2027-014
Barge     BG Sinar Laut 3001

Lot A: 4,120.350 t wet = 2,750.334 t dry + 1,370.016 t water
  Seller  Kendari Assay  certificate KA-1101
  Buyer   Smelter Lab    certificate SL-7731
  Result    Seller %  Buyer %  Tolerance  Umpire %  Settled %  Used
  nickel      1.8600   1.8300     0.0500         -    1.84500  average of seller and buyer
  moisture   33.1000  33.4000     0.5000         -   33.25000  average of seller and buyer
  Fe         18.6000  18.9000     0.5000         -   18.75000  average of seller and buyer
  P           0.0060   0.0070     0.0020         -    0.00650  average of seller and buyer

Lot B: 3,385.720 t wet = 2,187.175 t dry + 1,198.545 t water
  Seller  Kendari Assay        certificate KA-1102
  Buyer   Smelter Lab          certificate SL-7732
  Umpire  Jakarta Referee Lab  certificate JR-0420
  Result    Seller %  Buyer %  Tolerance  Umpire %  Settled %  Used
  nickel      1.9400   1.8100     0.0500    1.8800    1.88000  umpire
  moisture   35.2000  35.6000     0.5000         -   35.40000  average of seller and buyer
  Fe         19.4000  19.7000     0.5000         -   19.55000  average of seller and buyer
  P           0.0080   0.0080     0.0020         -    0.00800  average of seller and buyer

Cargo: 7,506.070 t wet = 4,937.509 t dry + 2,568.561 t water
  nickel     1.86050%  of dry mass
  moisture  34.21978%  of wet mass
  Fe        19.10438%  of dry mass
  P          0.00716%  of dry mass

Price in US dollars
  Contained nickel  91.862 t at 16,250.00 per t, 19% payable    283,623.93
  Bonus, nickel     3.00 per dry t for each 0.1% above 1.8%       8,961.58
  Penalty, Fe       0.50 per dry t for each 1% above 18%         -2,726.44
  Penalty, P        0.20 per dry t for each 0.001% above 0.01%        0.00
  Total             owed by the buyer                           289,859.07
