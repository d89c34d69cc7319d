
888209372 13639 21 2 5534
