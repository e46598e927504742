expect summary([0.1, 0.3], :score) == "20.0 ±10.0"
expect summary([0.1, 0.3], :percent) == "20% ±10"
expect summary([0.25], :percent) == "25%"
expect summary([], :score) == "n/a"
