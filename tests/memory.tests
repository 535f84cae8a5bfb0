// Limits the memory that numbers hold on to. No claim can, since a proof doesn't see a List's spare
// capacity.
import tasks
import ../bigint { BigInt }
import ../samples

test "small remainders of a long number fit in little memory" {
  long = BigInt(1).shl(200_000)
  remainders = tasks.isolated(limits: tasks.Limits { memory: 1 << 20 }, () => {
    List.filled_by(200, i => long.div_rem_truncated(BigInt(3).pow(100 + i)).remainder)
  })

  expect remainders[0] == BigInt(2).pow_mod(BigInt(200_000), BigInt(3).pow(100))
}

// Every way to work out a number from others.
type Operation =
  | sum
  | difference
  | product
  | quotient
  | truncated_remainder
  | floored_remainder
  | euclidean_remainder
  | ceiling_remainder
  | half_even_remainder
  | half_away_remainder
  | share
  | power
  | modular_power
  | root
  | shift_left
  | shift_right
  | bit_and
  | bit_or
  | bit_xor
  | bit_not
  | padded_parse
  | padded_amount
  | scaled_float

fn Operation.apply(self, a: BigInt, b: BigInt) -> BigInt {
  match self {
    :sum => a.add(b)
    :difference => a.sub(b)
    :product => a.mul(b)
    :quotient => a.div_rem_truncated(b).quotient
    :truncated_remainder => a.div_rem_truncated(b).remainder
    :floored_remainder => a.div_rem_floored(b).remainder
    :euclidean_remainder => a.div_rem_euclidean(b).remainder
    :ceiling_remainder => a.div_rem_ceiling(b).remainder
    :half_even_remainder => a.div_rem_half_even(b).remainder
    :half_away_remainder => a.div_rem_half_away(b).remainder
    :share => a.split([b.abs(), a.abs()])[0]
    :power => a.pow(2)
    :modular_power => a.pow_mod(BigInt(1), b)
    :root => a.abs().sqrt()
    :shift_left => a.shl(b.bit_length())
    :shift_right => a.shr(max(0, a.bit_length() - b.bit_length()))
    :bit_and => a.bit_and(b)
    :bit_or => a.bit_or(b)
    :bit_xor => a.bit_xor(b)
    :bit_not => a.bit_not()
    :padded_parse => BigInt.parse(b.abs().to_radix(16).pad_start(a.bit_length() / 4, '0'), 16)
    :padded_amount => {
      zeros = "0".repeat(a.bit_length() / 4)
      BigInt.parse_amount("{zeros}{b.abs()}.{zeros}", 2)
    }
    :scaled_float => BigInt.from_float(F64(a.compare(b)) * 1e-300, min(a.bit_length(), 10_000))
  }
}

// Two of the operands differ only in their low limbs, so that their top limbs cancel.
test "a result holds memory for its own size, whatever the size of its operands" {
  (short, long) = (samples.of_size(4, 1).number(), samples.of_size(200, 2).number())
  operands = [short, long, long.add(short)].flat_map(n => [n, n.neg()])
  (operation, a, b) = (each(Operation.all), operands[each(0..6)], operands[each(0..6)])

  copies = 50
  working_room = 32 << 10
  own_bytes = operation.apply(a, b).bit_length() / 8
  limits = tasks.Limits { memory: working_room + copies * 3 * own_bytes }
  expect tasks.isolated(limits, () => List.filled_by(copies, _ => operation.apply(a, b))) succeeds
}
