import ./samples { disk, office, weekly_pair }

test "disks are listed in the site's order, unless the order matters" {
  cycle = Cycle { legs: [1, 0].map(at => Leg { disk: at, first_full: 0, period: 7 }) }
  expect cycle.tidied(office([], weekly_pair())).disks() == [0, 1]
  expect cycle.tidied(office([], [disk("A"), disk("B")])).disks() == [1, 0]
}

test "the first full that's due is the first from the start on" {
  leg = Leg { disk: 0, first_full: each(-15..15), period: each(1, 2, 7) }
  expect leg.first_due() == List.filled_by(15, night => leg.is_full_due(night)).find(true)
}
