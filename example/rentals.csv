rental,budget,scenes
Camera package,60000,all
Trawler,25000,1; 7; 19; 24; 26
Crane,14000,4; 11; 14; 16
