{
  "boundary": [[0, 0], [14000, 0], [14000, 8000], [0, 8000]],
  "gate": [1800, 8000],
  "rake": {"width": 400, "tines": 5},
  "rocks": [
    [[2700, 2500], [3050, 2100], [3600, 2000], [4100, 2250], [4250, 2750], [3950, 3200], [3350, 3300], [2850, 3050]],
    [[4900, 3750], [5200, 3550], [5550, 3700], [5600, 4050], [5300, 4280], [4950, 4120]],
    [[9300, 5300], [9650, 4900], [10300, 4800], [10900, 5050], [11050, 5450], [10650, 5800], [10150, 5700], [9650, 5800]],
    [[11100, 4150], [11350, 3980], [11620, 4130], [11560, 4420], [11220, 4450]],
    [[8500, 1300], [8800, 1080], [9150, 1200], [9200, 1550], [8900, 1750], [8580, 1620]]
  ]
}
