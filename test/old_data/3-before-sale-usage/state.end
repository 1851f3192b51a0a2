
2913327134 35073 13 2 4254
