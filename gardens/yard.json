{
  "boundary": [[0, 0], [6000, 0], [6000, 4000], [0, 4000]],
  "gate": [1000, 4000],
  "rake": {"width": 400, "tines": 5},
  "rocks": [[[2700, 1700], [3400, 1600], [3500, 2200], [2900, 2400]]]
}
