const full = u64.max_value()

test "a carry runs through every full limb" {
  var total: List<u64> = [full, full, 7]
  expect add(edit total, [1]) == 0
  expect total == [0, 0, 8]
}

test "what doesn't fit is returned as a carry or a borrow" {
  var total: List<u64> = [full, full]
  expect add(edit total, [full, full]) == 1
  expect total == [full - 1, full]
  expect subtract(edit total, [full, full]) == 1
  expect total == [full, full]
}

test "subtracting undoes adding" (start: List<u64>, other: List<u64>) {
  amount = other.first_items(start.size)
  var total = copy start
  carry = add(edit total, amount)
  expect subtract(edit total, amount) == carry
  expect total == start
}

test is_less {
  [], [0, 0]        => false
  [5, 0, 0], [6]    => true
  [full], [0, 1]    => true
  [0, 2], [full, 1] => false
  [1, 2], [1, 2]    => false
}
