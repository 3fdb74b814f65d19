import ./tests/helpers/samples { rect }

expect bounds([]) is none
expect bounds([rect(0, 5, 10, 20), rect(-3, 8, 4, 30)]) == rect(-3, 5, 10, 30)

expect rect(1, 2, 1, 2).is_valid()
expect not rect(2, 0, 1, 5).is_valid()
expect not rect(0, 5, 1, 4).is_valid()
expect not Rect { ..rect(0, 0, 1, 1), right: F64.infinity() }.is_valid()
expect not Rect { ..rect(0, 0, 1, 1), top: 0.0 / 0.0 }.is_valid()
