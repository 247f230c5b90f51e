date,scene,pages
2026-10-05,1,
2026-10-05,2,
2026-10-06,3,
2026-10-07,4,
2026-10-08,5,
2026-10-09,6,
2026-10-12,7,
2026-10-13,8,
2026-10-14,9,
2026-10-15,10,
2026-10-16,11,
2026-10-19,12,
2026-10-19,12A,
2026-10-20,13,
2026-10-21,14,
2026-10-22,15,
2026-10-23,16,
2026-10-26,17,
2026-10-27,18,
2026-10-28,19,
2026-10-29,20,
2026-10-30,21,
2026-11-02,22,
2026-11-03,23,
2026-11-04,24,
2026-11-05,25,
2026-11-06,26,
