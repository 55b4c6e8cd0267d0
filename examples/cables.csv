id,route,diameter,min_bend_radius
COMP-1,R1 S1 S2 S3 S4 S5 D1,48,576
COMP-1C,R1 S1 S2 S3 S4 S5 D1,14.2,114
COMP-2,R1 S1 S2 S3 S4 S5 D1,56,672
PUMP-1,R1 S1 S9 S10 D2,34,408
PUMP-1C,R1 S1 S9 S10 D2,12.7,102
PUMP-1B,R1 S1 S9 S10 D2,28,336
PUMP-2,R1 S1 S9 S10 S11 D3,34,408
FAN-1,R1 S1 S6 R2 S7 S8,21.5,258
FAN-2,R1 S1 S6 R2 S7 S8,31,372
LIGHT-1,R1 S1 S6 R2 S7,11,66
LIGHT-2,R1 S1 S7,11,66
