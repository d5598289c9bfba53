
1941188212 11386 21 2 5213
