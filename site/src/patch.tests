import ./outlines { Outline, gap }

test "patches touch just when their outlines do" (numbers: [i8; 8], radius: u8) {
  // The nudges keep the ends off the other line, and the gap off 0.
  [a, b, c, d] = List.filled_by(4, i => Point {
    x: F64(numbers[2 * i]) + 0.013 * F64(i * i),
    y: F64(numbers[2 * i + 1]) + 0.007 * F64(i),
  }) else panic("not four points")

  reach = F64(radius % 32) + 0.37
  apart =
    gap(Outline { name: "", corners: [a, b], radius: reach }, Outline { name: "", corners: [c, d] })
  expect Patch { from: a, to: b, radius: reach }.touches(Patch { from: c, to: d }) == (apart <= 0.0)
}
