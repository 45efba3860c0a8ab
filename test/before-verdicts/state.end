
496239720 4573 27 2 1911
