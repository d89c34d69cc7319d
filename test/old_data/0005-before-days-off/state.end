
1882580795 9633 20 2 5211
