Match        Promised        Outcome                               Loss
round-1      regular, prime  as promised                           0.00
round-2      regular, prime  regular, prime, shared          300,000.00
round-3      regular, prime  by cup-tie: regular, prime            0.00
round-4      regular, prime  lost                            600,000.00
north-derby  derby, prime    as promised                           0.00
south-derby  derby, prime    derby, weekend                  360,000.00
playoff-4    playoff, prime  as promised                           0.00
playoff-5    playoff, prime  not needed                            0.00
cup-final    final, prime    by super-cup: super_cup, prime  600,000.00
Replacement not credited: all-stars

Fee        12,000,000.00
Loss        1,860,000.00
Tolerance     300,000.00
Rebate      1,560,000.00

Due          Installment        Credit       Payable
2027-06-15  4,000,000.00  1,040,000.00  2,960,000.00
2027-07-15  2,000,000.00    520,000.00  1,480,000.00

Right to terminate: yes
- matches: met (7 counted, 6 required)
- prime-time derbies: missed (1 counted, 2 required)
- prime-time final: met (1 counted, 1 required)
- the loss is within the limit of 3,600,000.00
