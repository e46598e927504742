expect mean([1.0, 2.0, 6.0]) == 3.0
expect mean([]) is none

expect standard_error([1.0, 3.0]) == 1.0
expect standard_error([5.0, 5.0, 5.0]) == 0.0
expect standard_error([1.0]) is none
