holding,library,volumes,gaps,bound,grade
A1,Ashford,1-12,,"1-4, 5-8",good
B1,Bayview,7-24,21,11-13,fine
B2,Bayview,1-3,,,poor
C1,Corwin,19-30,,22-24,good
D1,Dunmore,12-30,20,,fair
