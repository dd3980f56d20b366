import time { Date }
import ./plan { Due, Reason }
import ./reader
import ./reviews { LastVisit }

// The plan in brief, with a line for each lesson that holds something and for each topic left out.
// It leaves out the reviews that don't fit.
fn outline(text: Str) -> List<Text> {
  term = reader.read_term(text)
  plan = make_plan(term)
  var lines = List<Text>()
  for lesson in plan.lessons {
    held = lesson.activities.map(each => match each.work {
      :new(id) => "{term.topics[id].name} {each.minutes}"
      :review(id) => "review {term.topics[id].name}"
      :sit(id) => "sit {term.exams[id].name}"
    })

    if held.size > 0 { lines.push("{lesson.date.day}: {held.join(", ")}") }
  }

  for each in plan.left_out {
    :topic(reason) = each.reason else continue
    lines.push("{term.topics[each.topic].name} {reason}")
  }

  lines
}

fn reasons(text: Str) -> List<Reason> {
  make_plan(reader.read_term(text)).left_out.map(each => each.reason)
}

fn january(day: Int) -> Date { Date.of(2027, 1, day) else panic("that's a date") }

// Lessons of 50 minutes on these days of January.
fn lessons_on(days: [Int]) -> Text {
  days.map(day => "lesson 2027-01-{day.zero_pad(2)} | 50\n").join("")
}

test "topics fill the lessons in order, after their prerequisites" {
  topics = "gaps 30\ntopic A | 30 | after C\ntopic B | 20\ntopic C | 70\n"
  expect outline(topics + lessons_on([1, 2, 3])) == ["1: C 50", "2: C 20, A 30", "3: B 20"]
}

test "a topic that doesn't fit takes its dependents with it, but no others" {
  topics = "topic A | 60\ntopic B | 5 | after A\ntopic C | 5 | after B\ntopic D | 40\n"
  expect outline(topics + lessons_on([1]))
    == ["1: D 40", "A no_time(60, 50, none)", "B waits_for(0)", "C waits_for(0)"]
}

test "shortest-part sets how finely a topic may be split" {
  term = "topic A | 20\ntopic B | 70\n" + lessons_on([1, 2])
  expect outline(term) == ["1: A 20, B 30", "2: B 40"]
  expect outline("shortest-part 35\n" + term) == ["1: A 20", "B only_scraps(70, 80, some(0))"]
}

test "a topic isn't left out just because its last part would be short" {
  expect outline("topic A | 55 min\nlesson 2027-01-01 | 50 min\nlesson 2027-01-02 | 8 min\n")
    == ["1: A 50", "2: A 5"]
}

test "a topic isn't left out just because an earlier one's last part would be short" {
  expect outline("topic A | 55\ntopic B | 45\n" + lessons_on([1, 2])) == ["1: A 50", "2: A 5, B 45"]
}

test "a topic holds time back wherever that loses no other" {
  expect outline("topic A | 55\ntopic B | 40\n" + lessons_on([1, 2]))
    == ["1: A 45", "2: A 10, B 40"]

  // There's time for one of A and B to avoid a short part, and D doesn't fit either way.
  topics = "gaps 30\ntopic A | 55\ntopic B | 45\ntopic C | 45\ntopic D | 60\n"
  expect outline(topics + lessons_on([1, 2, 3]))
    == ["1: A 45", "2: A 10, B 40", "3: B 5, C 45", "D no_time(60, 0, some(2))"]
}

test "a topic never goes ahead of one that's listed before it, even to fit" {
  lessons = "lesson 2027-01-01 | 9\nlesson 2027-01-02 | 50\n"
  expect outline("topic A | 50\ntopic B | 5\n" + lessons) == ["2: A 50", "B no_time(5, 0, some(0))"]
  expect outline("topic B | 5\ntopic A | 50\n" + lessons) == ["1: B 5", "2: A 50"]
}

test "the topic ahead is the last that's planned, which may be listed later" {
  pulled_ahead = "gaps 30\ntopic A | 10 | after C\ntopic B | 60\ntopic C | 10\ntopic D | 10\n"
  expect outline(pulled_ahead + lessons_on([1]))
    == ["1: C 10, A 10, D 10", "B no_time(60, 30, some(0))"]

  half_taught = "gaps 30\ntopic A | 60\ntopic B | 20\n" + taught_on(1, ["new B | 10"])
  expect outline(half_taught + lessons_on([2]))
    == ["1: B 10", "2: B 10", "A no_time(60, 40, some(1))"]
}

test "a topic that has only reviews planned isn't named as the one ahead" {
  start = "gaps 1\ntopic A | 20\ntopic B | 60\n" + taught_on(1, ["new A | 20"])
  expect outline(start + lessons_on([2])) == ["1: A 20", "2: review A", "B no_time(60, 45, none)"]
}

test "a term may have no lessons or no topics" {
  expect outline("topic A | 5\n") == ["A no_time(5, 0, none)"]
  expect outline(lessons_on([1])) == []
}

test "reviews follow the gaps, counted from the day that a topic is finished" {
  expect outline("gaps 1 2 4\ntopic A | 60\n" + lessons_on([1, 2, 3, 4, 5, 6, 7, 8, 9, 10]))
    == ["1: A 50", "2: A 10", "3: review A", "5: review A", "9: review A"]
}

test "reviews get their time before new material does" {
  expect outline(
    "gaps 1\nreview-length 15\ntopic A | 50\ntopic B | 50\n" + lessons_on([1, 2, 3, 4])
  ) == ["1: A 50", "2: review A, B 35", "3: B 15", "4: review B"]
}

test "after a review slides, the later gaps still widen" {
  // The first gap grows from 1 day to 5, so the next can't be 3 or 5, nor the third 6.
  expect outline("gaps 1 3 6\ntopic A | 50\n" + lessons_on([1, 6, 9, 11, 12, 18, 19]))
    == ["1: A 50", "6: review A", "12: review A", "19: review A"]
}

test "a review slides past a full lesson" {
  term = "gaps 1\nreview-length 30\ntopic A | 20\ntopic B | 20\n"
  expect outline(term + lessons_on([1, 2, 3])) == ["1: A 20, B 20", "2: review A", "3: review B"]
  expect reasons(term + lessons_on([1, 2]))
    == [:review(Due { number: 1, last: LastVisit { date: january(1) }, gap: 1 }, :lessons_full)]
}

test "a review is left out if its gap could only narrow" {
  expect reasons("gaps 1 3\ntopic A | 50\n" + lessons_on([1, 6, 11])) == [
    :review(Due { number: 2, last: LastVisit { date: january(6), gap: 5 }, gap: 6 }, :term_ends),
  ]
}

fn taught_on(day: Int, held: [Text]) -> Text {
  "lesson 2027-01-{day.zero_pad(2)} | 50 | taught\n{held.join("\n")}\n"
}

test "a canceled lesson is emptied, and what it held moves on" {
  canceled = "lesson 2027-01-01 | 50 | canceled\n  new A | 50\n"
  expect outline("gaps 2\ntopic A | 50\n" + canceled + lessons_on([2, 3, 4]))
    == ["2: A 50", "4: review A"]
}

test "reviews are spaced from the days that things really happened" {
  start = "gaps 1 2 3\ntopic A | 50\n" + taught_on(1, []) + taught_on(3, ["new A | 50"])
  expect outline(start + lessons_on([4, 5, 6, 7, 8, 9]))
    == ["3: A 50", "4: review A", "6: review A", "9: review A"]
  expect outline(start + taught_on(7, ["review A | 5"]) + lessons_on([9, 11, 12, 17, 18]))
    == ["3: A 50", "7: review A", "12: review A", "18: review A"]
}

test "a half-taught topic is finished first, and only then reviewed" {
  start = "gaps 1\ntopic A | 30\ntopic B | 50\n" + taught_on(1, ["new B | 30"])
  expect outline(start + taught_on(2, ["review B | 5"]) + lessons_on([3, 4]))
    == ["1: B 30", "2: review B", "3: B 20, A 30", "4: review B, review A"]
}

test "teaching a topic again restarts its reviews" {
  start = "gaps 1\ntopic A | 30\n" + taught_on(1, ["new A | 30"]) + taught_on(2, ["review A | 5"])
  expect outline(start + taught_on(3, ["new A | 10"]) + lessons_on([4]))
    == ["1: A 30", "2: review A", "3: A 10", "4: review A"]
}

test "more reviews than there are gaps may have been taught" {
  start = "gaps 1\ntopic A | 30\n" + taught_on(1, ["new A | 30"]) + taught_on(2, ["review A | 5"])
  expect reasons(start + taught_on(3, ["review A | 5"]) + lessons_on([9])) == []
}

test "a topic taught too early stays, and what builds on it still waits for the one it skipped" {
  topics = "gaps 30\ntopic C | 10 | after B\ntopic B | 60 | after A\n"
  lessons = taught_on(1, ["new B | 60"]) + lessons_on([2])
  expect outline(topics + "topic A | 20\n" + lessons) == ["1: B 60", "2: A 20, C 10"]
  expect outline(topics + "topic A | 90\n" + lessons)
    == ["1: B 60", "A no_time(90, 50, none)", "C waits_for(2)"]
}

// A test of these minutes on this day of January. `rest` is what it covers.
fn exam_on(day: Int, name: Str, minutes: Int, rest: Str = "") -> Text {
  "test {name} | {january(day)} | {minutes}{if rest.is_empty() { "" } else { " | {rest}" }}\n"
}

test "tests take their lessons in order of date, and then as listed" {
  tests = exam_on(2, "Z", 30) + exam_on(2, "Y", 30) + exam_on(2, "X", 20) + exam_on(1, "W", 51)
  expect outline(tests + lessons_on([1, 2, 3])) == ["2: sit Z, sit X", "3: sit Y"]
  expect outline(tests + exam_on(1, "V", 30) + lessons_on([2, 3]))
    == ["2: sit V, sit X", "3: sit Z"]
}

test "a test doesn't change the order of topics" {
  term = "gaps 30\ntopic A | 50\ntopic B | 40\n" + exam_on(2, "X", 10, "covers B")
  expect outline(term + lessons_on([1, 2])) == ["1: A 50", "2: sit X, B 40"]
}

test "a review gives way to a covered topic, even if its test is done or has no lesson" {
  topics = "gaps 1\ntopic A | 50\ntopic B | 50\n"
  expect outline(topics + lessons_on([2, 3]))
    == ["2: A 50", "3: review A", "B no_time(50, 45, some(0))"]

  term = topics + exam_on(9, "X", 10, "covers B") + lessons_on([2, 3])
  expect outline(term) == ["2: A 50", "3: B 50"]
  expect outline(term + taught_on(1, ["sit X | 5"])) == ["1: sit X", "2: A 50", "3: B 50"]
}

test "a review gives way to a topic that's ahead of a covered one, but not to one behind" {
  topics = "gaps 1\ntopic A | 50\ntopic B | 50\ntopic C | 60\n" + lessons_on([1, 2])
  expect outline(topics + exam_on(9, "X", 10, "covers C"))[..2] == ["1: A 50", "2: B 50"]
  expect outline(topics + exam_on(9, "X", 10, "covers A"))[..2] == ["1: A 50", "2: review A"]
}

test "a covered topic that's finished doesn't protect the ones listed ahead of it" {
  start = "gaps 1\ntopic A | 50\ntopic B | 50\n" + taught_on(1, ["new B | 50"])
  expect outline(start + exam_on(9, "X", 10, "covers B") + lessons_on([2]))
    == ["1: B 50", "2: review B", "A no_time(50, 45, none)"]
}

test "a review of a topic that's already taught gives way too" {
  start = "gaps 1\ntopic A | 50\ntopic B | 50\n" + taught_on(1, ["new A | 50"])
  expect outline(start + exam_on(3, "X", 45, "covers B") + lessons_on([2, 3]))
    == ["1: A 50", "2: B 50", "3: sit X, review A"]
}

test "a review may take time that a covered topic could only use as a scrap" {
  start = "gaps 1\ntopic A | 50\ntopic B | 60\n" + exam_on(4, "X", 50, "covers B")
  expect outline(start + lessons_on([1, 3, 4, 5]) + "lesson 2027-01-02 | 9\n")
    == ["1: A 50", "2: review A", "3: B 50", "4: sit X", "5: B 10"]
}

test "a topic doesn't hold time back if that makes it or a later one shorter for a test" {
  start = "gaps 30\ntopic A | 55\n" + lessons_on([1, 2, 3])
  expect outline(start + exam_on(2, "X", 5, "covers A")) == ["1: A 50", "2: sit X, A 5"]
  expect outline(start + exam_on(3, "X", 5, "covers A")) == ["1: A 45", "2: A 10", "3: sit X"]

  exam = exam_on(3, "X", 5, "covers B")
  expect outline(start + "topic B | 45\n" + exam) == ["1: A 50", "2: A 5, B 45", "3: sit X"]
  expect outline(start + "topic B | 40\n" + exam) == ["1: A 45", "2: A 10, B 40", "3: sit X"]
}

test "a review gives way to the time that a topic holds back" {
  start = "gaps 1\ntopic A | 55\ntopic B | 90\n" + exam_on(4, "X", 5, "covers B")
  expect outline(start + lessons_on([1, 2, 3, 4]))
    == ["1: A 45", "2: A 10, B 40", "3: B 50", "4: sit X, review A, review B"]
}

test "a review may be early by the whole leeway, but no more" {
  start = "gaps 7\nleeway 3\ntopic A | 50\n"
  expect outline(start + lessons_on([1, 5])) == ["1: A 50", "5: review A"]
  expect outline(start + lessons_on([1, 4])) == ["1: A 50"]
}

test "whatever the leeway, a review has a day of its own and its gap widens" {
  start = "gaps 2 7\nleeway 1000000\ntopic A | 20\n"
  expect outline(start + lessons_on([1, 1])) == ["1: A 20"]
  expect outline(start + lessons_on([1, 6, 11])) == ["1: A 20", "6: review A"]
  expect outline(start + lessons_on([1, 6, 12])) == ["1: A 20", "6: review A", "12: review A"]
}

test "a review that found no room may come early, and the next one's reason counts from it" {
  term = "gaps 3 4\nleeway 1\ntopic A | 50\nlesson 2027-01-07 | 4\n" + lessons_on([1, 3])
  expect outline(term) == ["1: A 50", "3: review A"]
  expect reasons(term) == [
    :review(Due { number: 2, last: LastVisit { date: january(3), gap: 2 }, gap: 4 }, :lessons_full),
  ]
}

test "a review that gave way to a test may come early" {
  topics = "gaps 2\ntopic A | 50\ntopic B | 50\n" + exam_on(9, "X", 10, "covers B")
  term = topics + "lesson 2027-01-02 | 5\n" + lessons_on([1, 3])
  expect reasons(term)[0] is :review(_, :exams_need_time)
  expect outline("leeway 1\n" + term) == ["1: A 50", "2: review A", "3: B 50"]
}
