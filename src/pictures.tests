test "a PPM file has each pixel's red, green and blue, in order" {
  picture = Picture {
    width: 2,
    height: 1,
    colors: [colors.rgb(1, 2, 3), colors.rgb(4, 5, 6)],
    counts: Counts { inside: 2, outside: 0, off_globe: 0 },
  }

  expect picture.ppm() == concat(["P6\n2 1\n255\n", [1, 2, 3, 4, 5, 6]])
}
