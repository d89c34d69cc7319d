fn days(first: Int, last: Int) -> Window { Window { first, last } }

expect overlaps([]) == []
expect overlaps([days(1, 5), days(1, 5)]) == [days(1, 5)]

// Windows that share just one day are grouped, and neighbors that share none aren't.
expect overlaps([days(3, 6), days(1, 3)]) == [days(3, 3)]
expect overlaps([days(4, 6), days(1, 3)]) == [days(1, 3), days(4, 6)]

// A long window doesn't join two short ones that are apart.
expect overlaps([days(1, 9), days(7, 8), days(2, 3)]) == [days(2, 3), days(7, 8)]

// A window joins the first group that it can, in whatever order they come.
expect overlaps([days(4, 6), days(2, 6), days(1, 3)]) == [days(2, 3), days(4, 6)]
