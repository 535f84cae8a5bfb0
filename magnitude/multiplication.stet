// Multiplies slices of limbs.
import ./limbs { value, weight }

internal fn product(a: [u64], b: [u64]) -> List<u64> {
  claim value(result) == value(a) * value(b)

  var out = List.filled(a.size + b.size, u64(0))
  if a.size >= b.size { schoolbook(edit out, a, b) } else { schoolbook(edit out, b, a) }
  out
}

// Writes a * b to `out`, a row for each limb of b. It's quickest if a is the longer.
fn schoolbook(edit out: [u64], a: [u64], b: [u64]) {
  require out.size == a.size + b.size
  claim value(out) == value(a) * value(b)

  out[..a.size].fill(0)
  proof limbs.zeros_have_no_value(out[..a.size])
  for row, factor in b {
    invariant value(out[..row + a.size]) == value(a) * value(b[..row])

    end = row + a.size
    proof limbs.split_value(out[..end], row)
    out[end] = limbs.add_product(edit out[row..end], a, factor)
    proof limbs.split_value(out[..end], row)
  }
}
