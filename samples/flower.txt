# A round flower, which suits a cone.
pen 2.2
circle 0 0 14

# Petals
curve -7 12.1  -12.3 25.2  -11.6 40.4  0 48  11.6 40.4  12.3 25.2  7 12.1
curve 7 12.1  15.7 23.2  29.2 30.2  41.6 24  40.8 10.2  27.9 2  14 0
curve 14 0  27.9 -2  40.8 -10.2  41.6 -24  29.2 -30.2  15.7 -23.2  7 -12.1
curve 7 -12.1  12.3 -25.2  11.6 -40.4  0 -48  -11.6 -40.4  -12.3 -25.2  -7 -12.1
curve -7 -12.1  -15.7 -23.2  -29.2 -30.2  -41.6 -24  -40.8 -10.2  -27.9 -2  -14 0
curve -14 0  -27.9 2  -40.8 10.2  -41.6 24  -29.2 30.2  -15.7 23.2  -7 12.1

# Veins
pen 1.3
line 0 20  0 35
line 17.3 10  30.3 17.5
line 17.3 -10  30.3 -17.5
line 0 -20  0 -35
line -17.3 -10  -30.3 -17.5
line -17.3 10  -30.3 17.5

# Seeds
dot 3.7 6.5 1.6
dot 7.5 0 1.6
dot 3.8 -6.5 1.6
dot -3.7 -6.5 1.6
dot -7.5 0 1.6
dot -3.7 6.5 1.6
