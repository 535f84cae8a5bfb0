// Limits the memory that numbers hold on to. No claim can, since a proof doesn't see a List's spare
// capacity.
import tasks
import ../bigint { BigInt }

test "small remainders of a long number fit in little memory" {
  long = BigInt(1).shl(200_000)
  remainders = tasks.isolated(limits: tasks.Limits { memory: 1 << 20 }, () => {
    List.filled_by(200, i => long.div_rem_truncated(BigInt(3).pow(100 + i)).remainder)
  })

  expect remainders[0] == BigInt(2).pow_mod(BigInt(200_000), BigInt(3).pow(100))
}
