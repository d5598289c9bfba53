
2522884144 8316 16 2 4775
