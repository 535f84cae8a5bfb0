// Numbers for tests. Each can be made both as a BigInt and as one of Stet's own big.Integers, which
// share no code with this package and serve as the reference.
import big
import random
import ./bigint { BigInt }
import ./magnitude/natural { Natural }

// Mistakes with carries hide behind limbs that random bits would almost never make.
pub type Limb = zero | one | below_half | half | below_full | full | other(u64)

pub data Sample { negative: Bool, limbs: List<Limb> }

fn Limb.bits(self) -> u64 {
  match self {
    :zero => 0
    :one => 1
    :below_half => (1 << 63) - 1
    :half => 1 << 63
    :below_full => u64.max_value() - 1
    :full => u64.max_value()
    :other(bits) => bits
  }
}

pub fn Sample.bits(self) -> List<u64> { @limbs.map(limb => limb.bits()) }

pub fn Sample.number(self) -> BigInt { bigint.with_sign(@negative, Natural.from_limbs(@bits())) }

pub fn Sample.reference(self) -> big.Integer {
  big.Integer.from_sign_and_magnitude(@negative, big.Nat.from_limbs(@bits()))
}

pub fn from_reference(n: big.Integer) -> BigInt {
  bigint.with_sign(n.negative, Natural.from_limbs(n.magnitude.limbs))
}

// A sample with exactly this many limbs, for sizes that generated lists don't reach. It has runs of
// equal limbs, which make for long carries.
pub fn of_size(size: Size, seed: Int) -> Sample {
  var rng = random.new(seed), limbs = List<Limb>()
  while limbs.size < size {
    bits = (u64(rng.below(1 << 32)) << 32) | u64(rng.below(1 << 32))
    kinds = [Limb.zero, :one, :below_half, :half, :below_full, :full, :other(bits), :other(~bits)]
    run = if rng.below(8) == 0 { 1 + rng.below(size) } else { 1 }
    limbs.grow_by(min(run, size - limbs.size), kinds[rng.below(kinds.size)])
  }

  if limbs.last() is some(top) and top.bits() == 0 { limbs[size - 1] = :one }
  Sample { negative: rng.below(2) == 0, limbs }
}
