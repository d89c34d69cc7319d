
1282167772 8316 11 2 5688
