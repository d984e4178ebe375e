Catch-ups
Owner         Owed    Paid  Written off  Overdue
Dev Shah    852.60  300.00         0.00     0.00
Eva Lind    725.41    0.00       200.00    41.81
Femi Cole  1491.65  500.00         0.00     0.00

Installments
Owner      Due         Amount  Outstanding
Dev Shah   2026-08-01  284.20         0.00
Dev Shah   2026-09-01  284.20       268.40
Dev Shah   2026-10-01  284.20       284.20
Eva Lind   2026-08-01  241.81        41.81
Eva Lind   2026-09-01  241.80       241.80
Eva Lind   2026-10-01  241.80       241.80
Femi Cole  2026-08-01  497.22         0.00
Femi Cole  2026-09-01  497.22       494.44
Femi Cole  2026-10-01  497.21       497.21

Refunds
Owner          Owed  Refunded  Forecast  Unfunded
Ana Ruiz    1473.81    528.13    945.68      0.00
Chloe Park  1595.85    571.87   1023.98      0.00

Refunds paid
Date        Owner       Amount
2026-08-10  Ana Ruiz    528.13
2026-08-10  Chloe Park  571.87

Refunds forecast, if the coming installments are paid on time
Date        Owner       Amount
2026-09-01  Ana Ruiz    482.35
2026-09-01  Chloe Park  522.29
2026-10-01  Ana Ruiz    463.33
2026-10-01  Chloe Park  501.69

Totals on 2026-08-15
Collected                                 800.00
Released from the reserve                 300.00
Refunded                                 1100.00
Cash in hand                                0.00
Unfunded after the forecast                 0.00
Left for the reserve after the forecast    58.19
