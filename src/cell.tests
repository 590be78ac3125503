const nan = 0.0 / 0.0

test "NaN matches only NaN, and an infinity only itself" {
  infinity = F64.infinity()
  expect distance(nan, nan) == 0.0 and distance(infinity, infinity) == 0.0
  expect differs(nan, 1.0, 1e300) and differs(1.0, nan, 1e300)
  expect differs(infinity, -infinity, 1e300) and differs(F32(nan), F32(0), 1e300)
}

test "a difference equal to the tolerance is a match" {
  expect not differs(u8(3), u8(5), 2.0) and differs(u8(3), u8(6), 2.0)
}

test "integers match only if they're equal" (a: Int, b: Int) {
  expect differs(a, b, 0.0) == (a != b)
  expect differs(Int.max_value(), Int.max_value() - 1, 0.0)
}

test "an array differs by its worst channel" {
  expect distance([u8(1), 200, 7], [u8(4), 190, 7]) == 10.0
  expect differs([nan, 1.0], [0.0, 1.0], 5.0)
}

data Signed { value: F64 }

Signed is Cell {
  fn difference(self, other: Signed) -> F64 { @value - other.value }
}

test "a user's difference that's negative or NaN can't hide an error" {
  expect differs(Signed { value: 1.0 }, Signed { value: 3.0 }, 1.0)
  expect differs(Signed { value: nan }, Signed { value: 3.0 }, 1.0)
}
