// Chance without a generator. The same numbers always give the same answer, so a climb that's
// played again turns out exactly as it did.

fn scrambled(a: Int, b: Int) -> u32 {
  var bits = (u32.wrap(a) *% 0x9e3779b1) ^ ((u32.wrap(b) +% 0x7f4a7c15) *% 0x85ebca6b)
  bits = (bits ^ (bits >> 16)) *% 0x7feb352d
  bits = (bits ^ (bits >> 15)) *% 0x846ca68b
  bits ^ (bits >> 16)
}

pub fn below(limit: Int, a: Int, b: Int) -> Int { Int(scrambled(a, b) >> 2) % limit }

// This is at least 0, and less than 1.
pub fn fraction(a: Int, b: Int) -> F64 { F64(scrambled(a, b) >> 8) / 16_777_216.0 }

// A smooth line between -1 and 1, which turns about once for each whole number of `along`.
pub fn wobble(seed: Int, along: F64) -> F64 {
  knot = along.floor().to_int_clamped(-1_000_000_000, 1_000_000_000)
  part = along - along.floor()
  blend = part * part * (3.0 - 2.0 * part)
  2.0 * (fraction(seed, knot) * (1.0 - blend) + fraction(seed, knot + 1) * blend) - 1.0
}

// For a run of choices, such as those that lay out a ground.
pub data Dice { seed: Int, rolls: Int = 0 }

pub fn Dice.between(edit self, low: Int, high: Int) -> Int {
  @rolls += 1
  low + below(high - low + 1, @seed, @rolls)
}

test "dice give every number in their range, and no others" {
  var dice = Dice { seed: 7 }, seen = Set<Int>()
  for _ in 0..100 { seen.add(dice.between(-2, 2)) }
  expect seen == Set.of([-2, -1, 0, 1, 2])
}
