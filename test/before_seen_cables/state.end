
2936013985 14914 13 2 4808
