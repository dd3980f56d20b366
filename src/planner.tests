import ./reader

// The plan in brief, with a line for each lesson that holds something and for each thing left out.
fn outline(text: Str) -> List<Text> {
  term = reader.read_term(text)
  plan = make_plan(term)
  var lines = List<Text>()
  for lesson in plan.lessons {
    held = lesson.activities.map(each => "{term.topics[each.topic].name} {each.minutes}")
    if held.size > 0 { lines.push("{lesson.date.day}: {held.join(", ")}") }
  }

  lines + plan.left_out.map(each => "{term.topics[each.topic].name} {each.reason}")
}

// Lessons of 50 minutes on these days of January.
fn lessons_on(days: [Int]) -> Text {
  days.map(day => "lesson 2027-01-{day.zero_pad(2)} | 50\n").join("")
}

test "topics fill the lessons in order, after their prerequisites" {
  topics = "topic A | 30 | after C\ntopic B | 20\ntopic C | 70\n"
  expect outline(topics + lessons_on([1, 2, 3])) == ["1: C 50", "2: C 20, A 30", "3: B 20"]
}

test "a topic that doesn't fit takes its dependents with it, but no others" {
  topics = "topic A | 60\ntopic B | 5 | after A\ntopic C | 5 | after B\ntopic D | 40\n"
  expect outline(topics + lessons_on([1]))
    == ["1: D 40", "A no_time(60, 50)", "B waits_for(0)", "C waits_for(0)"]
}

test "shortest-part sets how finely a topic may be split" {
  term = "topic A | 20\ntopic B | 70\n" + lessons_on([1, 2])
  expect outline(term) == ["1: A 20, B 30", "2: B 40"]
  expect outline("shortest-part 35\n" + term) == ["1: A 20", "B only_scraps(70, 80)"]
}

test "a term may have no lessons or no topics" {
  expect outline("topic A | 5\n") == ["A no_time(5, 0)"]
  expect outline(lessons_on([1])) == []
}
