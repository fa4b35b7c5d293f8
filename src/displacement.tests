test "a length is right even where its square is out of a float's range" {
  // At 2^-538, the squares aren't zero yet, but have lost most of their digits.
  unit = F64(1.0).ldexp(each(-1_074, -600, -538, 0, 600, 1_020))
  way = Displacement { vector: [2.0 * unit, -3.0 * unit, 6.0 * unit], shift: [0; 3] }
  expect (way.length() / unit).is_near(7.0, 1e-15)
}
