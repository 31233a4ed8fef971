# Three dives, with a short break before the second and time for more before the third.
filling 35 C
sea 26 C
compressor 250 L/min

bank A 50 L 120 bar rated 300 bar
bank B 50 L 210 bar rated 300 bar

charge as needed
round morning
cylinder 1 15 L 40 bar rated 232 bar
cylinder 2 12 L 50 bar rated 232 bar
cylinder 3 11.1 L 30 bar rated 207 bar

charge 15 min
round noon
cylinder 1 15 L 70 bar rated 232 bar
cylinder 2 12 L 60 bar rated 232 bar
cylinder 3 11.1 L 50 bar rated 207 bar

charge as needed
round afternoon
cylinder 1 15 L 60 bar rated 232 bar
cylinder 2 12 L 80 bar rated 232 bar
