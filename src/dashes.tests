test "marks are whole and centred, and another is added as soon as it fits" {
  rhythm: Rhythm = (2, 0.4)
  expect dashes_along(5, rhythm) == [0, 1, 2, 0.6, 0.4, 1]
  expect dashes_along(7.5, rhythm) == [0, 2.25, 2, 0.6, 0.4, 2.25]
  expect dashes_along(7.6, rhythm) == [0, 1, 2, 0.6, 0.4, 0.6, 2, 1]
}
