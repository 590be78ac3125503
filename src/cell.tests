const nan = 0.0 / 0.0

test "NaN matches only NaN, and an infinity only itself" {
  infinity = F64.infinity()
  expect distance(nan, nan) == 0.0 and distance(infinity, infinity) == 0.0
  expect differs(nan, 1.0, 1e300) and differs(1.0, nan, 1e300)
  expect differs(infinity, -infinity, 1e300) and differs(F32(nan), F32(0), 1e300)
}

test "a difference equal to the tolerance is a match" {
  expect not differs(u8(3), u8(5), 2.0) and differs(u8(3), u8(6), 2.0)
}

test "integers match only if they're equal" (a: Int, b: Int) {
  expect differs(a, b, 0.0) == (a != b)
  expect differs(Int.max_value(), Int.max_value() - 1, 0.0)
}

test "each kind of integer is measured from one end of its range to the other" {
  expect distance(i8(-128), i8(127)) == 255.0 and distance(u8(0), u8(255)) == 255.0
  expect distance(i16(-32_768), i16(32_767)) == 65_535.0
    and distance(u16(0), u16(65_535)) == 65_535.0
  expect distance(i32.min_value(), i32.max_value()) == 4_294_967_295.0
  expect distance(u32(0), u32.max_value()) == 4_294_967_295.0
  expect distance(Int.min_value(), Int.max_value()) == 2.0.powi(64)
  expect distance(u64(0), u64.max_value()) == 2.0.powi(64)
  expect distance(u64.max_value() - 1, u64.max_value()) == 1.0
}

test "an error in any one channel is seen" {
  var pixel = [1.0, 2.0, 3.0]
  pixel[each(0..3)] = each(-7.0, 9.0, nan)
  expect differs(pixel, [1.0, 2.0, 3.0], 5.0) and not differs(pixel, pixel, 0.0)
}

test "an array differs by its worst channel" {
  expect distance([u8(1), 200, 7], [u8(4), 190, 7]) == 10.0
  expect differs([nan, 1.0], [0.0, 1.0], 5.0)
}

data Signed { value: F64 }

Signed is Cell {
  fn difference(self, other: Signed) -> F64 { @value - other.value }
}

test "a user's difference that's negative or NaN can't hide an error" {
  expect differs(Signed { value: 1.0 }, Signed { value: 3.0 }, 1.0)
  expect differs(Signed { value: nan }, Signed { value: 3.0 }, 1.0)
}
