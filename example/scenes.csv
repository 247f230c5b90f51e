scene,title,pages,budget
1,Harbor at dawn,2 3/8,21000
2,Net shed,1 6/8,9500
3,Mara's kitchen,4 2/8,18500
4,Fish auction,3 3/8,34000
5,Chapel steps,2 6/8,16000
6,"The Anchor, night",4 6/8,27500
7,Storm at sea,3 1/8,118000
8,Coast road,2 2/8,19000
9,Coastguard office,3 6/8,15500
10,Lighthouse stairs,2 5/8,24000
11,Cannery fire,2 4/8,96000
12,Schoolyard,3 2/8,17000
12A,Bus shelter,1 1/8,6500
13,The inquest,5 4/8,31000
14,Cliff rescue,2 7/8,74000
15,Hospital corridor,3 4/8,20500
16,Regatta crowd,2 1/8,52000
17,Boatyard quarrel,3 7/8,18000
18,Mara's attic,3,12500
19,Ferry deck,3 5/8,38000
20,"The wreck, underwater",1 7/8,67000
21,Salt marsh,3 2/8,22000
22,Harbor master's house,4 4/8,19500
23,The wake,5,29000
24,Night crossing,2 6/8,44000
25,Island graveyard,2 3/8,21000
26,Harbor at dusk,2,23500
