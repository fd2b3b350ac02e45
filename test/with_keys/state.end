
3849915989 2363 8 2 1903
