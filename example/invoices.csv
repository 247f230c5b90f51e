invoice,vendor,date,order,for,amount,days
2001,Lensworks,2026-10-05,,Camera package,12000.00,
2002,Payroll,2026-10-05,,1,21609.25,
2003,Payroll,2026-10-05,,2,9460.02,
2004,Payroll,2026-10-06,,3,19776.77,
2005,Brae Marine,2026-10-07,PO-101,,10000.00,
2006,Payroll,2026-10-07,,4,6840.00,
2007,Tank Stage,2026-10-08,,7,20000.00,
2008,Payroll,2026-10-08,,5,16139.89,
2009,Skyreach,2026-10-09,PO-102,,7000.00,
2010,Quay Events,2026-10-09,PO-103,,30000.00,
2011,Payroll,2026-10-12,,6,5320.00,
2012,Lensworks,2026-10-12,,Camera package,12000.00,
2013,Payroll,2026-10-13,,8,18745.95,
2014,The Anchor,2026-10-14,PO-104,,24100.00,
2015,Payroll,2026-10-14,,9,16591.17,
2016,Payroll,2026-10-15,,4,17250.00,
2017,Payroll,2026-10-15,,12,19891.92,
2018,Quay Events,2026-10-16,,4,-1200.00,
2019,Payroll,2026-10-16,,10,28787.73,
2020,Lensworks,2026-10-19,,Camera package,12000.00,
2021,Payroll,2026-10-19,,12A,7548.39,
2022,Payroll,2026-10-19,,15,21022.38,
2023,Payroll,2026-10-20,,10,9400.00,
2024,Payroll,2026-10-20,,18,13802.13,
2025,County Hall,2026-10-22,PO-105,,20000.00,
2026,Ropeworks,2026-10-22,PO-106,,48000.00,
2027,Payroll,2026-10-23,,14,21500.00,
G-41,Northern Grips,2026-10-14,,Grip crew,5500.00,5
G-42,Northern Grips,2026-10-21,,Grip crew,5500.00,5
