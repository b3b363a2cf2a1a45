After  Usable  Rework  Scrap  Of which rejects
20         30       0      0                 0
30          0      20      1                 1
40          0       0     10                 0
Total      30      20     11                 1

Use 30 after 20, keeping 50.
Rework 20 after 30, keeping 50, going back for 25.
Scrap 10 after 40:
  25 Mill is added, and can't be run after hardening

Added work  Reworked  Replacements  Planned runs  Saved runs  Minutes      EUR
Blanks                          10                                       70.00
10 Saw             0            10             0           0    30.00    25.00
20 Turn            0            10             0           0   125.00   180.00
25 Mill            0             0            70           0   375.00   460.00
30 Drill           0            10             0           0    50.00    70.00
40 Harden          0            10             0           0     0.00   110.00
50 Grind           0             0             0          20  -120.00  -180.00

Unstarted parts: 10
Replacements: 10 charged, and 1 free for earlier rejects
Added machine time: 460.00 minutes
Change quote: EUR 735.00
