stand,max_wingspan,tow_on,tow_off,neighbors
A1,80,15,10,A2
A2,65,15,10,A3
A3,36,10,5,
B1,36,10,5,B2
B2,36,10,5,
R1,65,25,20,
