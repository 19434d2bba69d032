{
  "boundary": [[0, 0], [9000, 0], [9600, 3800], [5200, 4200], [5000, 7500], [0, 7500]],
  "gate": [0, 6000],
  "rake": {"width": 300, "tines": 4},
  "rocks": [
    [[1900, 2000], [2300, 1500], [3100, 1450], [3500, 1850], [3000, 1950], [2650, 2250], [2600, 2800], [2100, 2700]],
    [[3300, 5200], [3600, 4950], [3950, 5150], [3900, 5550], [3500, 5620]],
    [[6200, 1900], [6550, 1650], [6900, 1850], [6850, 2250], [6400, 2300]],
    [[7900, -200], [8300, -150], [8650, 500], [9350, 1000], [9300, 1500], [8400, 1100], [7950, 500]]
  ]
}
