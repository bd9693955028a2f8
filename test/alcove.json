{
  "outline": [[0, 0], [700, 0], [700, 400], [450, 400], [450, 200], [0, 200]],
  "holes": [[[50, 50], [80, 50], [50, 80]]]
}
