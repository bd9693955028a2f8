# tilenest

Fits a rotated tile grid to an irregular room, and plans the cuts.
