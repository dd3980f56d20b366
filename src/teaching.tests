// Splits a topic over openings of these lengths, and returns each part's position and length.
fn split(minutes: Minutes, free: [Minutes], may_hold_back: Bool = true) -> List<(Int, Int)>? {
  all = List.filled_by(free.size, at => Part { at, minutes: free[at] })
  (try split_topic(minutes, all, 10, may_hold_back)).map(part => (Int(part.at), Int(part.minutes)))
}

test "a topic runs on into the next lessons" {
  expect split(50, [50, 50]) == [(0, 50)]
  expect split(120, [30, 50, 50]) == [(0, 30), (1, 50), (2, 40)]
}

test "a topic neither starts nor ends with a scrap, if it can help it" {
  expect split(40, [9, 50]) == [(1, 40)]
  expect split(40, [35, 50]) == [(0, 30), (1, 10)]
  expect split(19, [15, 19]) == [(1, 19)]
  expect split(19, [15, 15]) == [(0, 10), (1, 9)]
  expect split(30, [12, 12, 12]) == [(0, 12), (1, 10), (2, 8)]
  expect split(5, [5]) == [(0, 5)]
}

test "a topic that may not hold time back fills each lesson, but still starts with no scrap" {
  expect split(40, [9, 35, 50], may_hold_back: false) == [(1, 35), (2, 5)]
  expect split(19, [15, 19], may_hold_back: false) == [(0, 15), (1, 4)]
}

test "a topic that can't be finished isn't started" {
  expect split(101, [50, 50]) is none
  expect split(20, [9, 9, 9]) is none
  expect split(1, []) is none
}

test "a topic ends with a scrap, if that's the only way to finish it" {
  expect split(55, [50, 8]) == [(0, 50), (1, 5)]
  expect split(55, [50, 4, 8]) == [(0, 50), (2, 5)]
  expect split(19, [15, 5]) == [(0, 15), (1, 4)]
  expect split(55, [50, 8, 10]) == [(0, 45), (2, 10)]
}

// Tries every length for every part.
fn has_a_split(minutes: Int, free: [Minutes], shortest_part: Int) -> Bool {
  first = free.first() else return false
  if minutes <= first or has_a_split(minutes, free[1..], shortest_part) { return true }
  any now in shortest_part..=first { has_a_split(minutes - now, free[1..], shortest_part) }
}

test "a topic is split whenever a search of every way finds one" {
  shortest_part = Minutes(each(1, 3, 4))
  may_hold_back = each(true, false)
  for digits in 0..7 * 7 * 7 * 7 {
    free = List.filled_by(4, at => Minutes(1 + digits / 7.pow(at) % 7))
    all = List.filled_by(4, at => Part { at, minutes: free[at] })
    for minutes in 1..=free.sum() + 1 {
      is_found = split_topic(minutes, all, shortest_part, may_hold_back) is not none
      expect is_found == has_a_split(minutes, free, shortest_part)
    }
  }
}
