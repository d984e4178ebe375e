2024 general: 6032.79 of 12000.00, for 2024-07-01 to 2024-12-31
Unit  Owner              Unit billed  Corrected  Days  Difference
G1    Ana Ruiz               1335.83    1295.35   184      -40.48
G2    Chloe Park             1249.65    1159.55   184      -90.10
1A    Dev Shah               1723.66    1671.42   184      -52.24
2A    Eva Lind (former)      1723.65    1906.47   184      182.82

2024 elevator: 1206.56 of 2400.00, for 2024-07-01 to 2024-12-31
Unit  Owner              Unit billed  Corrected  Days  Difference
G1    Ana Ruiz                267.17       0.00   184     -267.17
G2    Chloe Park              249.93       0.00   184     -249.93
1A    Dev Shah                344.73     563.65   184      218.92
2A    Eva Lind (former)       344.73     642.91   184      298.18

2025 general: 12600.00 of 12600.00, for 2025-01-01 to 2025-12-31
Unit  Owner              Unit billed  Corrected  Days  Difference
G1    Ana Ruiz               2790.00    2705.45   365      -84.55
G2    Chloe Park             2610.00    2421.82   365     -188.18
1A    Dev Shah               3600.00    3490.91   365     -109.09
2A    Eva Lind (former)      3600.00    3981.82    73       76.36
2A    Femi Cole                                   292      305.46

2025 elevator: 2500.00 of 2500.00, for 2025-01-01 to 2025-12-31
Unit  Owner              Unit billed  Corrected  Days  Difference
G1    Ana Ruiz                553.57       0.00   365     -553.57
G2    Chloe Park              517.86       0.00   365     -517.86
1A    Dev Shah                714.29    1167.88   365      453.59
2A    Eva Lind (former)       714.28    1332.12    73      123.57
2A    Femi Cole                                   292      494.27

2025 elevator (billed as general): 900.00 of 900.00, for 2025-01-01 to 2025-12-31
Unit  Owner              Unit billed  Corrected  Days  Difference
G1    Ana Ruiz                199.29       0.00   365     -199.29
G2    Chloe Park              186.43       0.00   365     -186.43
1A    Dev Shah                257.14     420.44   365      163.30
2A    Eva Lind (former)       257.14     479.56    73       44.48
2A    Femi Cole                                   292      177.94

2026 general: 6446.58 of 13000.00, for 2026-01-01 to 2026-06-30
Unit  Owner       Unit billed  Corrected  Days  Difference
G1    Ana Ruiz        1427.46    1384.20   181      -43.26
G2    Chloe Park      1335.36    1239.08   181      -96.28
1A    Dev Shah        1841.88    1786.07   181      -55.81
2A    Femi Cole       1841.88    2037.23   181      195.35

2026 elevator: 1289.32 of 2600.00, for 2026-01-01 to 2026-06-30
Unit  Owner       Unit billed  Corrected  Days  Difference
G1    Ana Ruiz         285.49       0.00   181     -285.49
G2    Chloe Park       267.07       0.00   181     -267.07
1A    Dev Shah         368.38     602.31   181      233.93
2A    Femi Cole        368.38     687.01   181      318.63

Balances, before any write-off
Owner       Catch-up   Refund
Ana Ruiz        0.00  1473.81
Chloe Park      0.00  1595.85
Dev Shah      852.60     0.00
Eva Lind      725.41     0.00
Femi Cole    1491.65     0.00

