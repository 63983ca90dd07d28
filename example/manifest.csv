lot,product,age_days,leg,start,end,logger,interval_min,worst_c
RC-101,rose cream,30,truck to Genoa,2026-07-01T00:00:00Z,2026-07-02T00:00:00Z,box-17,240,35
RC-101,rose cream,30,sea,2026-07-02T00:00:00Z,2026-07-14T00:00:00Z,box-17,240,38
RC-101,rose cream,30,Jebel Ali dock,2026-07-14T00:00:00Z,2026-07-21T00:00:00Z,box-17,240,50
LB-207,lip balm,45,truck to Genoa,2026-07-01T00:00:00Z,2026-07-02T00:00:00Z,box-17,240,35
LB-207,lip balm,45,sea,2026-07-02T00:00:00Z,2026-07-14T00:00:00Z,box-17,240,38
LB-207,lip balm,45,Jebel Ali dock,2026-07-14T00:00:00Z,2026-07-21T00:00:00Z,box-17,240,50
RC-102,rose cream,30,truck to Milan,2026-07-01T00:00:00Z,2026-07-02T00:00:00Z,box-22,60,35
RC-102,rose cream,30,flight,2026-07-02T00:00:00Z,2026-07-02T12:00:00Z,box-22,60,30
RC-102,rose cream,30,van in Tokyo,2026-07-02T12:00:00Z,2026-07-02T15:00:00Z,,,40
