holding,volumes
B2,
C1,25-30
B1,7-10
D1,28-30
