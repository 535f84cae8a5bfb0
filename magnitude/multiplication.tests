import ../samples

const full = u64.max_value()

test product {
  [], [3]                    => [0]
  [6], [7]                   => [42, 0]
  [0, 1], [5, 0, 1]          => [0, 5, 0, 1, 0]
  [full, full], [full, full] => [1, 0, full - 1, full]
}

// The schoolbook method on 16-bit digits, which shares nothing with the code that it checks.
fn plain_product(a: [u64], b: [u64]) -> List<u64> {
  var columns = List.filled(4 * (a.size + b.size), 0)
  b_digits = plain_digits(b)
  for i, x in plain_digits(a) {
    for j, y in b_digits { columns[i + j] += x * y }
  }

  var out = List.filled(a.size + b.size, u64(0)), carry = 0
  for i, column in columns {
    out[i / 4] |= u64((column + carry) % 65536) << (16 * (i % 4))
    carry = (column + carry) / 65536
  }

  out
}

fn plain_digits(number: [u64]) -> List<Int> {
  List.filled_by(4 * number.size, i => Int((number[i / 4] >> (16 * (i % 4))) % 65536))
}

test "Karatsuba's method agrees with the schoolbook's" (a_size: u8, b_size: u8, seed: Int) {
  a = samples.of_size(karatsuba_threshold + a_size, seed).bits()
  b = samples.of_size(karatsuba_threshold + b_size, ~seed).bits()
  expect product(a, b) == plain_product(a, b)
}

test "they agree on each side of every size where the method changes" {
  sizes = [karatsuba_threshold, 2 * karatsuba_threshold, 4 * karatsuba_threshold]
  a_size = each(sizes) + each(-1, 0, 1)
  b_size = each(sizes) + each(-1, 0, 1)
  a = samples.of_size(a_size, b_size).bits()
  b = samples.of_size(b_size, -a_size).bits()
  expect product(a, b) == plain_product(a, b)

  a_ones = List.filled(a_size, full)
  b_ones = List.filled(b_size, full)
  expect product(a_ones, b_ones) == plain_product(a_ones, b_ones)
}
