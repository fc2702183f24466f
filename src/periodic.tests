test "the nearest image, worked by hand" {
  expect nearest_image(5, 95, 100) == 105
  expect nearest_image(95, 5, 100) == -5
  expect nearest_image(-1234, 50, 100) == 66
  expect nearest_image(7, -3, 1) == -3
}

test "a tie goes to the lower image, whichever is given" {
  expect nearest_image(each(-50, 50, 150), 0, 100) == -50
}

test "an image that doesn't fit in 32 bits is refused" {
  expect moved(0, 2, 1 << 30) fails OutOfRange {}
  expect moved(1 << 31, -1, 1 << 30) == 1 << 30
}
