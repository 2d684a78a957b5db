// Plays ancient race games under competing guesses about their rules, for a program in C.
