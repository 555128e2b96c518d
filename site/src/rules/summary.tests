expect median([]) is none
expect median([9, 1, 2]) == 2
expect median([10, 1, 2, 40]) == 6
expect median([5, 0, 5, 0]) == 2

expect ninetieth_percentile([]) is none
expect ninetieth_percentile([7]) == 7
expect ninetieth_percentile([10, 9, 8, 7, 6, 5, 4, 3, 2, 1]) == 9
expect ninetieth_percentile([11, 10, 9, 8, 7, 6, 5, 4, 3, 2, 1]) == 10
