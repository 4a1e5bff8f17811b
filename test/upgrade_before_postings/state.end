
4077634139 10970 17 2 5103
