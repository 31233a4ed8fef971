# The evening before a morning dive.
filling 35 C
sea 26 C
compressor 250 L/min

bank A 100 L 180 bar
bank B 100 L 260 bar
bank C 50 L 300 bar

cylinder 1 15 L 40 bar rated 232 bar
cylinder 2 12 L 50 bar rated 232 bar
cylinder 3 12 L 70 bar rated 232 bar overdue
cylinder 4 11.1 L 30 bar rated 207 bar
cylinder 5 11.1 L 60 bar rated 207 bar
cylinder 6 10 L 90 bar rated 300 bar
cylinder 7 12 L 20 bar rated 232 bar
