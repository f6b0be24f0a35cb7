fn admitted(
  places: Places,
  number: BugNumber,
  rank: Int,
  displaced: BugNumber?,
) -> List<BugNumber> {
  var list = ShortList { places, ranked: [1, 2, 3] }
  list.admit(number, rank, displaced)
  list.ranked
}

test "a bug takes a free place, at the rank that was asked for or the nearest one" {
  expect admitted(4, 9, 2, none) == [1, 9, 2, 3]
  expect admitted(4, 9, each(Int.min_value(), 0, 1), none) == [9, 1, 2, 3]
  expect admitted(4, 9, each(4, 5, Int.max_value()), none) == [1, 2, 3, 9]
}

test "on a full list, a bug's rank is counted without the one that it displaces" {
  expect admitted(3, 9, 1, 3) == [9, 1, 2]
  expect admitted(3, 9, 2, 2) == [1, 9, 3]
  expect admitted(3, 9, 3, 1) == [2, 3, 9]
}

test "each refusal to admit a bug says why" {
  expect admitted(3, 9, 1, none) fails e and e.message.starts_with("The list is full now.")
  expect admitted(3, 9, 1, 8) fails e and e.message.starts_with("#8 has already left the list.")
  expect admitted(4, 9, 1, 2) fails e and e.message.starts_with("A place has come free")
  expect admitted(3, 2, 1, 2) fails e and e.message == "#2 is already on the list."
}

fn moved(number: BugNumber, above: BugNumber?) -> List<BugNumber> {
  var list = ShortList { ranked: [1, 2, 3, 4] }
  list.move(number, above)
  list.ranked
}

test "a bug moves up, down or to the end" {
  expect moved(3, 1) == [3, 1, 2, 4]
  expect moved(1, 4) == [2, 3, 1, 4]
  expect moved(2, none) == [1, 3, 4, 2]
  expect moved(2, each(2, 3)) == [1, 2, 3, 4]
}

test "a move is refused if either bug has left the list" {
  expect moved(9, 1) fails e and e.message == "#9 has left the list, so nothing was moved."
  expect moved(1, 9) fails e and e.message == "#9 has left the list, so nothing was moved."
}
