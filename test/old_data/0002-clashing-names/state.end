
1058166951 9024 6 4 8421
6
