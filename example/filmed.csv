date,scene,pages,reshoot
2026-10-05,1,2 3/8,
2026-10-05,2,1 6/8,
2026-10-06,3,4 2/8,
2026-10-07,4,3 3/8,
2026-10-08,5,2 6/8,
2026-10-09,6,3,
2026-10-12,6,1 6/8,
2026-10-13,8,2 2/8,
2026-10-14,9,3 6/8,
2026-10-15,12,3 2/8,
2026-10-15,4,1 2/8,yes
2026-10-16,10,2 5/8,
2026-10-19,12A,1 1/8,
2026-10-19,15,3 4/8,
2026-10-20,18,3,
2026-10-20,10,6/8,yes
2026-10-21,13,5 4/8,
2026-10-22,14,1 4/8,
2026-10-23,14,5/8,
2026-10-23,17,3 7/8,
