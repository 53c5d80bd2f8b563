import ./samples { disk, office, weekly_pair }

test "periods keep step with the week and the rotation" {
  expect usual(office([], [disk("A")])) == [1, 2, 3, 4, 6, 7, 14, 21, 28, 42, 56, 84, 168]
  expect usual(office([], weekly_pair())).has(112)
}
