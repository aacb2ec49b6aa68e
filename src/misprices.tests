test "the lowest fare is a misprice if it's below the percentage of the next" {
  expect find_misprice([610, 6.20, 600], 50) == 6.20
  expect find_misprice([600, 600, 299.99], 50) == 299.99
  expect find_misprice([600, 610, 300], 50) is none
}

test "the percentage for a misprice isn't rounded to a cent" {
  expect find_misprice([0.01, 0.03, 0.03], 34) == 0.01
  expect find_misprice([0.01, 0.03, 0.03], 33) is none
}

test "it takes three fares to tell a misprice" {
  expect find_misprice([], 99) is none
  expect find_misprice([6.20], 99) is none
  expect find_misprice([600, 6.20], 99) is none
}

test "only the lowest fare is doubted, and not if another is as low" {
  expect find_misprice([600, 6.30, 6.20], 50) is none
  expect find_misprice([600, 6.20, 610, 6.20], 99) is none
  expect find_misprice([600, 30, 1, 610], 50) == 1
}

test "at 0 nothing is a misprice, and the largest prices don't overflow" {
  compared: List<Price> = [1_000_000_000_000, 0.01, 1_000_000_000_000]
  expect find_misprice(compared, 0) is none
  expect find_misprice(compared, 99) == 0.01
}
