
2833807089 11517 11 2 4764
