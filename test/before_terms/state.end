
847182612 8802 16 2 4836
