test "an element's place is the same as the paint's, on any canvas that has room for water" {
  (width, height) = each((320.0, 304.0), (778.0, 536.5), (4000.0, 2000.0))
  frame = Frame { width, height }
  for (meters, depth) in [(0.0, 0.0), (450.0, 45.0), (1200.0, 1000.0)] {
    place = css_place(meters, depth)
    expect (width * place.left_percent / 100.0 - frame.x(meters)).abs() < 1e-9
    expect (height * place.top_percent / 100.0 - place.less_pixels - frame.y(depth)).abs() < 1e-9
  }
}
