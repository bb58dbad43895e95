market,product,units,month
Northland,speaker,7000,2026-01
Northland,speaker,5000,2026-02
Northland,remote,2500,2026-02
Southland,speaker,1000,2026-01
