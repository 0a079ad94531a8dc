
2190106514 18809 30 2 10161
