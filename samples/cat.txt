# A cat, drawn on a grid of 100 by 100.
pen 2.2

# Cheeks and chin, ears, and the top of the head
curve 15 62  9 46  13 27  29 13  50 9  71 13  87 27  91 46  85 62
curve 15 62  13 78  16 93
curve 16 93  28 86  38 75
curve 85 62  87 78  84 93
curve 84 93  72 86  62 75
curve 38 75  50 77  62 75

# Eyes
shape 24 50  28 56  34 58  40 55  43 49  39 44  33 43  27 45
shape 76 50  72 56  66 58  60 55  57 49  61 44  67 43  73 45
pen 6
line 34 48  34 53
line 66 48  66 53

# Nose and mouth
pen 3.4
line 46.5 37.5  53.5 37.5  50 33.5  46.5 37.5
dot 50 36 2
pen 1.8
curve 50 33  48 27  43 24  38 26
curve 50 33  52 27  57 24  62 26

# Inner ears, stripes and whiskers
pen 1.3
line 21 70  21 84  31 75
line 79 70  79 84  69 75
line 50 76  50 65
line 43 75  44.5 67
line 57 75  55.5 67
curve 31 35  16 38  1 37
curve 31 31  16 30  2 26
curve 33 27  20 22  9 14
curve 69 35  84 38  99 37
curve 69 31  84 30  98 26
curve 67 27  80 22  91 14
