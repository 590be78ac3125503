// How two cells are compared.
import type_parts { Array }

// What a grid can hold. Numbers, Bools and arrays of them already do.
pub trait Cell: Copy + Owned {
  // How far apart two values are, in the tolerance's units. It's 0 only if they're the same.
  difference(self, other: Self) -> F64
}

// The largest difference that still counts as a match.
pub type Tolerance = F64 where it >= 0.0 and it.is_finite()

// The size of a difference. A NaN from a user's type would pass every `>` test unnoticed, so it
// counts as infinite.
pub fn distance<T: Cell>(a: T, b: T) -> F64 {
  claim result >= 0.0

  difference = a.difference(b)
  if difference.is_nan() { F64.infinity() } else { difference.abs() }
}

pub fn differs<T: Cell>(a: T, b: T, tolerance: Tolerance) -> Bool {
  // Two cells match only if their difference is a number, and that's within the tolerance.
  claim result == not (-tolerance <= a.difference(b) <= tolerance)

  distance(a, b) > tolerance
}

// No tolerance lets a NaN or an infinity pass for anything else.
pub proof fn only_finite_floats_are_close(a: F64, b: F64, tolerance: Tolerance) {
  claim if a.is_nan() or b.is_nan() { differs(a, b, tolerance) == (a.is_nan() != b.is_nan()) }
  claim if not a.is_nan() and not a.is_finite() {
    differs(a, b, tolerance) == (a != b) and differs(b, a, tolerance) == (a != b)
  }

  claim if a.is_finite() and b.is_finite() {
    differs(a, b, tolerance) == ((a - b).abs() > tolerance)
  }
}

// Maps often mark missing data by NaN, so two NaNs match.
fn float_difference(a: F64, b: F64) -> F64 {
  if a == b or (a.is_nan() and b.is_nan()) { 0.0 } else { (a - b).abs() }
}

// It subtracts before it converts, since two large integers can round to the same float.
fn integer_difference(a: i128, b: i128) -> F64 { F64(a - b).abs() }

pub F64 is Cell {
  fn difference(self, other: F64) -> F64 { float_difference(self, other) }
}

pub F32 is Cell {
  fn difference(self, other: F32) -> F64 { float_difference(self, other) }
}

pub Int is Cell {
  fn difference(self, other: Int) -> F64 { integer_difference(self, other) }
}

pub i8 is Cell {
  fn difference(self, other: i8) -> F64 { integer_difference(self, other) }
}

pub i16 is Cell {
  fn difference(self, other: i16) -> F64 { integer_difference(self, other) }
}

pub i32 is Cell {
  fn difference(self, other: i32) -> F64 { integer_difference(self, other) }
}

pub u8 is Cell {
  fn difference(self, other: u8) -> F64 { integer_difference(self, other) }
}

pub u16 is Cell {
  fn difference(self, other: u16) -> F64 { integer_difference(self, other) }
}

pub u32 is Cell {
  fn difference(self, other: u32) -> F64 { integer_difference(self, other) }
}

pub u64 is Cell {
  fn difference(self, other: u64) -> F64 { integer_difference(self, other) }
}

pub Bool is Cell {
  fn difference(self, other: Bool) -> F64 {
    if self == other { 0.0 } else { 1.0 }
  }
}

// A pixel is as wrong as its worst channel.
pub Array<T: Cell, n> is Cell {
  fn difference(self, other: [T; n]) -> F64 {
    var worst = 0.0
    for channel in 0..n { worst = max(worst, distance(self[channel], other[channel])) }
    worst
  }
}
