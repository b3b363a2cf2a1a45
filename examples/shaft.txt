After  Usable  Rework  Scrap  Of which rejects
20         30       0      0                 0
30          0      20      1                 1
40          0       0     10                 0
60          0       5      2                 2
Total      30      25     13                 3

Rework 20 after 30, with an extra run of 30:
  bore is 10 to 10.1 and must be 10.05 to 10.15: recut at 30
Scrap 10 after 40:
  bore is 10 to 10.1 and must be 10.05 to 10.15: it can't be cut that far after hardening
  Measuring these parts may save some.
Rework 5 after 60, with an extra run of 50, 60:
  journal is 39.984 to 40 and must be 39.975 to 39.991: recut at 50

Added work  Reworked  Replacements  Minutes     EUR
Blanks                          10            70.00
10 Saw             0            10    30.00   25.00
20 Turn            0            10   125.00  180.00
30 Drill          20            10   110.00  150.00
40 Harden          0            10     0.00  110.00
50 Grind           5             0    60.00   95.00
60 Inspect         5             0     7.50   10.00

Replacements: 10 charged, and 3 free for earlier rejects
Added machine time: 332.50 minutes
Change quote: EUR 640.00
