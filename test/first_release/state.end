
929400245 6106 16 2 3538
