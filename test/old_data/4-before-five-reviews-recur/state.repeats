{-"ם״9‘½(—‡€«B¢~|‎ן־.«cˆו¬׳דרֿ˜)