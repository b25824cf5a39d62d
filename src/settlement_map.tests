test "the step keeps every cell to one digit" {
  expect [0, 9, 10, 19, 20, 49, 250, 100, 999_999].map(largest => step_for(largest))
    == [1, 1, 2, 2, 3, 5, 30, 20, 100_000]
}

test "a map shows the sea, the outside and each cell's band" {
  area = Area {
    rows: 2,
    columns: 3,
    cells: [:sea, :land(0), :land(0), :outside, :land(0), :land(0)],
  }

  expect draw(area, [[none, 0.0, 0.499], [none, 0.5, 4.999]]) == """
    Settlement map
       1
    1  ~ 0 0
    2  . 1 9
    Each digit's band starts at (mm)  0: 0  1: 0.5  2: 1  3: 1.5  4: 2  5: 2.5  6: 3  7: 3.5  8: 4  9: 4.5
    ~ is sea, and . is outside the model.

    """
}

test "a wide map has no spaces, and its columns are numbered" {
  area = Area { rows: 1, columns: 51, cells: List.filled(51, :land(0)) }
  text =
    draw(area, [List.filled_by(51, column => some(Millimeters.units((column + 1) % 10 * 1000)))])
  expect text.lines()[1] == "   1   5    10   15   20   25   30   35   40   45   50"
  expect text.lines()[2] == "1  123456789012345678901234567890123456789012345678901"
}
