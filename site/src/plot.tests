expect Axis(0).numbers() == [0, 1]
expect Axis(80).numbers() == [0, 20, 40, 60, 80]
expect Axis(81).numbers() == [0, 50, 100]
expect Axis(74_356).numbers() == [0, 20_000, 40_000, 60_000, 80_000]
