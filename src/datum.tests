fn trusted(offsets: [Offset]) -> List<Sighting> {
  offsets.map(offset => Sighting { is_trusted: true, offsets: [offset] })
}

fn moved_before(offsets: [Offset]) -> List<Sighting> {
  offsets.map(offset => Sighting { is_trusted: false, offsets: [offset] })
}

fn hidden(count: Size) -> List<Sighting> {
  List.filled(count, Sighting { is_trusted: true, offsets: [] })
}

test "the shift is the median offset, whatever a minority did" {
  expect find_shift(trusted([40.2, 39.9, 40]), 1) == 40
  expect find_shift(trusted([-500, 40.2, 39.9, 40, 900]), 1) == 40
  expect find_shift(trusted([0, 0.1, 0.3, 0.4]), 1) == 0.3
}

test "a reference agrees up to the tolerance, and no further" {
  expect find_shift(trusted([-1, 0, 1]), 1) == 0
  expect find_shift(trusted([-1.01, 0, 1]), 1) is none
  expect find_shift(trusted([-1, 0, 1.01]), 1) is none
}

test "two references aren't enough, and nor is a tie" {
  expect find_shift([], 1) is none
  expect find_shift(trusted([0, 0]), 1) is none
  expect find_shift(trusted([0, 0, 0, -5, -5, -5]), 1) is none
}

test "a reference that's hidden counts against the majority" {
  expect find_shift(trusted([-5, -5, -5]) + hidden(2), 1) == -5
  expect find_shift(trusted([-5, -5, -5]) + hidden(3), 1) is none
}

test "references that sink one after another can't outvote those that stayed" {
  expect find_shift(moved_before([-5, -5]) + trusted([-5, 0, 0]), 1) is none
  expect find_shift(moved_before([-5, -5, -5, -5]) + trusted([0, 0, 0]), 1) is none
  expect find_shift(moved_before([-5, -5, -5]) + trusted([0, 0, 0, 0]), 1) == 0
}

test "references oppose the shift if they agree with any one other, even one that none reads" {
  expect find_shift(trusted([0, 0, 0]) + moved_before([4, 4, 6]), 1) is none
  expect find_shift(trusted([0, 0, 0]) + moved_before([4, 4, 6.01]), 1) == 0
}

test "a reference doesn't oppose the shift if it agrees with it, or if its own readings differ" {
  expect find_shift(trusted([0, 0, 1]) + moved_before([1.5, 1.5]), 1) == 0
  bumped = Sighting { is_trusted: false, offsets: [5, 9] }
  expect find_shift(trusted([0, 0, 0]) + moved_before([5, 5]) + [bumped], 1) == 0
}

test "a reference that's back in place helps to make three" {
  expect find_shift(moved_before([0]) + trusted([0, 0]) + hidden(1), 1) == 0
  expect find_shift(moved_before([0, 0, 0]), 1) is none
}

test "a reference that reads differently at the end of the round doesn't agree" {
  bumped = Sighting { is_trusted: true, offsets: [0, 4] }
  expect find_shift(trusted([0, 0]) + [bumped], 1) is none
}
