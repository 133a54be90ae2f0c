# A fish that swims to the right and blows bubbles.
pen 2.2

# Body and tail
curve 20 40  36 57  58 63  78 56  91 40
curve 20 40  36 23  58 17  78 24  91 40
curve 20 40  12 53  1 61
curve 20 40  12 27  1 19
curve 1 61  6 40  1 19

# Fins
curve 40 59  41 68  38 76
curve 38 76  55 73  66 62
curve 44 20  44 13  41 7
curve 41 7  53 9  60 17

# Face
curve 68 60  63 40  68 20
circle 76 45 4.5
dot 77 45 2
pen 1.6
curve 88 36  83 33.5  78 35

# Scales and bubbles
pen 1.3
curve 56 55  51 50  56 45
curve 55 45  50 40  55 35
curve 56 35  51 30  56 25
curve 45 50  40 45  45 40
curve 45 40  40 35  45 30
curve 34 45  29 40  34 35
circle 94 53 2
circle 90 62 3
circle 94 73 4.5
