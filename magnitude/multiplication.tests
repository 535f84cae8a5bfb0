const full = u64.max_value()

test product {
  [], [3]                    => [0]
  [6], [7]                   => [42, 0]
  [0, 1], [5, 0, 1]          => [0, 5, 0, 1, 0]
  [full, full], [full, full] => [1, 0, full - 1, full]
}
