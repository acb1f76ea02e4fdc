
3730475271 10178 9 2 4673
