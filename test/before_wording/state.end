
2946081517 21561 11 3 6899
