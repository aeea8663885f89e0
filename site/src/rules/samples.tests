import ./voyage

fn extra_lifts(shown: Lesson) -> List<Int> {
  voyage.sail(shown.stow, shown.route).map(call => call.extra_lifts())
}

test "each sample has the trap that its brief describes" {
  expect extra_lifts(buried_box) == [4, 0]
  expect extra_lifts(under_the_hatch) == [8, 2, 0, 0]
  expect extra_lifts(odd_pair) == [2, 2, 0]
  expect extra_lifts(clean_stow) == [0, 0, 0]
  expect extra_lifts(empty_ship) == [0, 0]
}

test "the only traps of New over Old come from its later cargo" {
  expect extra_lifts(new_over_old) == [2, 2, 0]
  var from_home = copy new_over_old
  for it in new_over_old.stow.later_cargo { from_home.change_stow(stow => stow.remove(it.number)) }
  expect extra_lifts(from_home) == [0, 0, 0]
}
