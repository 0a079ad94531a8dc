
2873466855 22434 38 2 8791
