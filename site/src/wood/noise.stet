// Smooth randomness, which repeats every 32 units.
import random { Rng }
import ./point { mix }

type Cell = Int where 0 <= it < 32

pub type Noise { values: List<F64> }

pub fn Noise.new(edit rng: Rng) -> Noise {
  var values = List<F64>()
  for _ in 0..32 * 32 * 32 { values.push(2.0 * rng.float() - 1.0) }
  Noise { values }
}

// A number from -1 to 1.
pub fn Noise.at(self, x: F64, y: F64, z: F64) -> F64 {
  (i, j, k) = (cell(x), cell(y), cell(z))
  (u, v, w) = (eased(x), eased(y), eased(z))
  mix(@in_plane(i, j, k, u, v), @in_plane(i, j, (k + 1) & 31, u, v), w)
}

fn Noise.in_plane(self, i: Cell, j: Cell, k: Cell, u: F64, v: F64) -> F64 {
  (row, next_row) = (k * 1024 + j * 32, k * 1024 + ((j + 1) & 31) * 32)
  next = (i + 1) & 31
  near = mix(@values[row + i], @values[row + next], u)
  far = mix(@values[next_row + i], @values[next_row + next], u)
  mix(near, far, v)
}

fn cell(position: F64) -> Cell { position.floor().to_int_clamped(-1_000_000, 1_000_000) & 31 }

fn eased(position: F64) -> F64 {
  share = position - position.floor()
  share * share * (3.0 - 2.0 * share)
}
