{
  "outline": [[0, 0], [3200, 0], [3200, 1500], [2500, 2400], [1300, 2400], [1300, 1500], [1200, 1500], [1200, 2400], [0, 2400]],
  "holes": [
    [[2050, 650], [2350, 650], [2350, 950], [2050, 950]],
    [[420, 1950], [480, 1950], [480, 2010], [420, 2010]]
  ]
}
