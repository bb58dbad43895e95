Northland 2026-Q1: 2,739.88 EUR due

Scheme     Category         Adjustment            kg  Pieces     Fee
CellBack   large cells                  1,080.000000  12,000  864.00
PackLoop   composites                     120.000000  12,000  132.00
PackLoop   paper                  -10%    650.000000   1,000  122.85
PackLoop   paper                        1,488.000000  12,000  312.48
PackLoop   plastic                          5.000000   1,000    4.75
PackLoop   plastic                +50%    216.000000  12,000  307.80
VoltCycle  small equipment              5,400.000000  12,000  996.00

Exempt                                kg
not packaging                 144.000000
reusable transport packaging  550.000000

Scheme       Fees  Top-up to minimum     Due
CellBack   864.00               0.00  864.00
PackLoop   879.88               0.00  879.88
VoltCycle  996.00               0.00  996.00

Product   Units  Uncredited returns
speaker  12,000                   0


Northland 2026-Q2: -684.97 EUR due

Scheme     Category         Adjustment             kg  Pieces      Fee
CellBack   large cells                    -270.000000  -3,000  -216.00
PackLoop   composites                      -30.000000  -3,000   -33.00
PackLoop   paper                  -10%    -162.500000    -250   -30.71
PackLoop   paper                          -372.000000  -3,000   -78.12
PackLoop   plastic                          -1.250000    -250    -1.19
PackLoop   plastic                +50%     -54.000000  -3,000   -76.95
VoltCycle  small equipment              -1,350.000000  -3,000  -249.00

Exempt                                 kg
not packaging                  -36.000000
reusable transport packaging  -137.500000

Scheme        Fees  Top-up to minimum      Due
CellBack   -216.00               0.00  -216.00
PackLoop   -219.97               0.00  -219.97
VoltCycle  -249.00               0.00  -249.00

Product   Units  Uncredited returns
speaker  -3,000                   0


Northland 2026-Q3: 0.00 EUR due


Northland 2026-Q4: 352.00 EUR due

Scheme    Fees  Top-up to minimum     Due
CellBack  0.00             352.00  352.00


Northland, all of 2026: 2,406.91 EUR due

Scheme     Category         Adjustment            kg  Pieces     Fee
CellBack   large cells                    810.000000   9,000  648.00
PackLoop   composites                      90.000000   9,000   99.00
PackLoop   paper                  -10%    487.500000     750   92.14
PackLoop   paper                        1,116.000000   9,000  234.36
PackLoop   plastic                          3.750000     750    3.56
PackLoop   plastic                +50%    162.000000   9,000  230.85
VoltCycle  small equipment              4,050.000000   9,000  747.00

Exempt                                kg
not packaging                 108.000000
reusable transport packaging  412.500000

Scheme       Fees  Top-up to minimum       Due
CellBack   648.00             352.00  1,000.00
PackLoop   659.91               0.00    659.91
VoltCycle  747.00               0.00    747.00

Product  Units  Fee per unit
speaker  9,000      0.228323


Southland 2026: 0 JPY due

Product  Units  Uncredited returns
speaker      0                  20


Southland, all of 2026: 0 JPY due
