
36751687 35223 15 2 4203
