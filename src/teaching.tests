// Splits a topic over openings of these lengths, and returns each part's position and length.
fn split(minutes: Minutes, free: [Minutes]) -> List<(Int, Int)>? {
  all = List.filled_by(free.size, at => Part { at, minutes: free[at] })
  (try split_topic(minutes, all, 10)).map(part => (Int(part.at), Int(part.minutes)))
}

test "a topic runs on into the next lessons" {
  expect split(50, [50, 50]) == [(0, 50)]
  expect split(120, [30, 50, 50]) == [(0, 30), (1, 50), (2, 40)]
}

test "a topic neither starts nor ends with a scrap, if it can help it" {
  expect split(40, [9, 50]) == [(1, 40)]
  expect split(40, [35, 50]) == [(0, 30), (1, 10)]
  expect split(19, [15, 19]) == [(1, 19)]
  expect split(19, [15, 15]) == [(0, 10), (1, 9)]
  expect split(5, [5]) == [(0, 5)]
}

test "a topic that can't be finished isn't started" {
  expect split(101, [50, 50]) is none
  expect split(20, [9, 9, 9]) is none
  expect split(1, []) is none
}
