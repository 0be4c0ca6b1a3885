
32279434 15305 20 2 4119
