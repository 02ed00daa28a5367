test "a span that's twice as stiff takes half as much" {
  gives = [Stiffness.soft.give, Stiffness.firm.give, Stiffness.stiff.give]
  expect share(700, gives) == [400, 200, 100]
}

test "a pull that doesn't divide evenly is still shared in full" {
  expect share(10, [1, 1, 1]) == [3, 3, 4]
  expect share(1, [4, 4, 4]) == [0, 0, 1]
}

test "what's left over never goes to a span with no give" {
  expect share(10, [1, 0, 2, 0]) == [3, 0, 7, 0]
}
