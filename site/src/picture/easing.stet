// How far a value has got from one mark to another, from 0 to 1.
pub fn progress(value: F64, from: F64, to: F64) -> F64 {
  ((value - from) / (to - from)).clamp(0.0, 1.0)
}

// The same, but it starts and stops gently.
pub fn eased(value: F64, from: F64, to: F64) -> F64 {
  part = progress(value, from, to)
  part * part * (3.0 - 2.0 * part)
}

pub fn mix(from: F64, to: F64, part: F64) -> F64 { from + (to - from) * part }

// A number from 0 to 1 that looks random, but is the same in every frame.
pub fn scatter(seed: F64) -> F64 { ((seed * 12.9898 + 4.1).sin() * 43758.5453).floor_mod(1.0) }
