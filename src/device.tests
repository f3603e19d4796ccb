const nearest16 = Device { width: 16, rounding: :nearest }
const down16 = Device { width: 16, rounding: :down }

test "a plain shift rounds down, even on a falling line" {
  expect down16.interpolate(0, 3, 1, 2) == 0
  expect down16.interpolate(0, -1, 1, 2) == -1
}

test "rounding to the nearest sends a half upward" {
  expect nearest16.interpolate(0, 3, 1, 2) == 1
  expect nearest16.interpolate(0, 1, 2, 2) == 1
  expect nearest16.interpolate(0, -1, 2, 2) == 0
  expect nearest16.interpolate(7, 9, 0, 0) == 7
}

test "an overflow is noticed at each step" {
  expect down16.interpolate(32_768, 32_767, 0, 1) is none   // an entry
  expect down16.interpolate(-20_000, 20_000, 0, 1) is none  // the rise
  expect down16.interpolate(0, 256, 128, 8) is none         // the product
  expect down16.interpolate(0, -256, 128, 8) == -128
  expect nearest16.interpolate(0, 257, 127, 9) is none  // the product plus half a step
  expect down16.interpolate(0, 257, 127, 9) == 63
  expect down16.interpolate(0, 0, 0, 16) is none  // the mask
}

test "16-bit arithmetic agrees with real 16-bit integers" (left: i16, right: i16, offset: u8) {
  real = i16.checked_sub(right, left)?.checked_mul(i16(offset))?.checked_add(128)
  expect nearest16.interpolate(left, right, offset, 8) == real.map(sum => Int(left + (sum >> 8)))
}
