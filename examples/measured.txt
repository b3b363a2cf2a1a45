After  Usable  Rework  Scrap  Of which rejects
20         12       0      0                 0
20          0       0      8                 0
30          0       0      5                 0
Total      12       0     13                 0

Scrap 8 after 20:
  journal is 40.284 to 40.2939 and must be 40.194 to 40.21: too little metal is left, as the cuts ahead need 0.1 to clean up
Scrap 5 after 30:
  journal is 40.284 to 40.3 and must be 40.194 to 40.21: too little metal is left, as the cuts ahead need 0.1 to clean up
  Measuring these parts may save some.

Added work  Reworked  Replacements  Minutes     EUR
Blanks                          13            91.00
10 Saw             0            13    36.00   29.50
20 Turn            0            13   149.00  216.00
30 Drill           0             5    35.00   50.00

Replacements: 13 charged, and 0 free for earlier rejects
Added machine time: 220.00 minutes
Change quote: EUR 386.50
