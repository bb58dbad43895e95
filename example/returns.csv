market,product,units,month
Northland,speaker,12000,2026-01
Northland,speaker,-3000,2026-05
Southland,speaker,-20,2026-02
