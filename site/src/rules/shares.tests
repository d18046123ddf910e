expect divide(100, [1, 3]) == [25, 75]
expect divide(10, [2, 3, 2]) == [2, 6, 2]
expect divide(1, [5, 5]) == [1, 0]
expect divide(0, [7]) == [0]
expect divide(1_000_000_000, [1, 4_000_000]) == [249, 999_999_751]
