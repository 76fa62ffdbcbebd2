expect [100.0, 0.00001, -0.000001, -2.5].map(value => number(value, 5))
  == ["100", "0.00001", "0", "-2.5"]
