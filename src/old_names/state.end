
3710048556 4015 11 2 2236
