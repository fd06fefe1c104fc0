// Smooth changes, which look the same at any frame rate.

// The share of a gap to close in `seconds`, so that about two thirds of it go in each `lag`.
pub fn share(seconds: F64, lag: F64) -> F64 { 1.0 - (-seconds / lag).exp() }

pub fn approach(edit value: F64, target: F64, seconds: F64, lag: F64) {
  value += (target - value) * share(seconds, lag)
}

// How far `value` has come on the way between two others, from 0 to 1.
pub fn ramp(value: F64, from: F64, to: F64) -> F64 {
  ((value - from) / (to - from)).clamp(0.0, 1.0)
}

pub fn mix(from: F64, to: F64, part: F64) -> F64 { from + (to - from) * part }

expect ramp(15, 10, 30) == 0.25 and ramp(15, 30, 10) == 0.75 and ramp(99, 10, 30) == 1.0
