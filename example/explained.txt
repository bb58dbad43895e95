Northland: 2,970.76 EUR due

Scheme     Category         Adjustment            kg  Pieces       Fee
CellBack   large cells                  1,080.000000  12,000    864.00
CellBack   small cells                     57.500000   5,000     60.00
PackLoop   composites                     120.000000  12,000    132.00
PackLoop   paper                  -10%    650.000000   1,000    122.85
PackLoop   paper                        1,530.500000  14,550    321.41
PackLoop   plastic                         20.000000   1,000     19.00
PackLoop   plastic                +50%    216.000000  12,000    307.80
VoltCycle  small equipment              5,555.000000  14,500  1,067.70

Exempt                                kg
not packaging                 144.000000
reusable transport packaging  550.000000

Scheme         Fees  Top-up to minimum       Due
CellBack     924.00              76.00  1,000.00
PackLoop     903.06               0.00    903.06
VoltCycle  1,067.70               0.00  1,067.70

Product   Units  Fee per unit
speaker  12,000      0.228323
remote    2,500      0.061950

Product  Part                    Counted as                                 Goes to                               Adjustment            kg  Pieces
speaker  box                     packaging, paper, sales level, 124 g       paper                                             1,488.000000  12,000
speaker  box/tray                packaging, plastic, sales level, 18 g      plastic                                     +50%    216.000000  12,000
speaker  box/pouch               composite, paper, sales level, 10 g        composites                                          120.000000  12,000
speaker  box/pouch/speaker       device, audio, 450 g                       small equipment                                   5,400.000000  12,000
speaker  box/pouch/speaker/pack  battery, lithium_ion, built in, 90 g       large cells                                       1,080.000000  12,000
speaker  box/manual              other, leaflet, 12 g                       exempt: not packaging                               144.000000  12,000
speaker  carton                  packaging, paper, transport level, 650 g   paper                                       -10%    650.000000   1,000
speaker  tape                    packaging, plastic, transport level, 5 g   plastic                                               5.000000   1,000
speaker  pallet                  packaging, wood, transport level, 22000 g  exempt: reusable transport packaging                550.000000      25
remote   blister                 packaging, paper, sales level, 9 g         paper                                                22.500000   2,500
remote   blister                 packaging, plastic, sales level, 6 g       plastic                                              15.000000       0
remote   blister/remote          device, accessory, 62 g                    small equipment                                     155.000000   2,500
remote   blister/AAA             battery, alkaline, 11.5 g                  small cells                                          57.500000   5,000
remote   carton                  packaging, paper, transport level, 400 g   paper                                                20.000000      50


Southland: 49,592 JPY due

Scheme      Category         Adjustment          kg        Pieces     Fee
Green Ring  appliances                   540.000000         1,000  45,000
Green Ring  fibre                        140.000000  2,767.741935   3,080
Green Ring  other packaging               24.000000  1,232.258065   1,512

Exempt                      kg
business packaging  100.416666

Scheme        Fees  Top-up to minimum     Due
Green Ring  49,592                  0  49,592

Product  Units  Fee per unit
speaker  1,000     49.592000

Features that the table doesn't use
carbon_black
recycled
reusable

Product  Part               Counted as                                 Goes to                     Adjustment          kg      Pieces
speaker  box                packaging, paper, sales level, 120 g       fibre                                   120.000000  967.741935
speaker  box                packaging, pe, sales level, 4 g            other packaging                           4.000000   32.258065
speaker  box/tray           packaging, pet, sales level, 18 g          other packaging                          18.000000       1,000
speaker  box/pouch          packaging, paper, sales level, 8 g         fibre                                     8.000000         800
speaker  box/pouch          packaging, pe, sales level, 1.5 g          other packaging                           1.500000         150
speaker  box/pouch          packaging, aluminium, sales level, 0.5 g   other packaging                           0.500000          50
speaker  box/pouch/speaker  device, audio, 540 g                       appliances                              540.000000       1,000
speaker  box/manual         other, leaflet, 12 g                       fibre                                    12.000000       1,000
speaker  carton             packaging, paper, transport level, 650 g   exempt: business packaging               54.166667   83.333333
speaker  tape               packaging, pp, transport level, 5 g        exempt: business packaging                0.416666   83.333333
speaker  pallet             packaging, wood, transport level, 22000 g  exempt: business packaging               45.833333    2.083333
