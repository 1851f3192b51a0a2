
2970672842 108206 40 2 4254
