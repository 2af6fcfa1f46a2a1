
3923311316 17854 33 2 5155
