order,date,for,amount,closed
PO-101,2026-10-01,Trawler,25000,
PO-102,2026-10-02,Crane,14000,
PO-103,2026-10-06,4,30000,
PO-104,2026-10-09,6,26000,2026-10-16
PO-105,2026-10-19,13,33500,
PO-106,2026-10-21,14,70000,
PO-107,2026-10-23,17,19800,
