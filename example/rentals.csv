rental,budget,scenes,days
Camera package,60000,all,
Trawler,25000,1; 7; 19; 24; 26,
Crane,14000,4; 11; 14; 16,
Grip crew,25000,all,25
