fn mistake_in(text: Str) -> Text {
  _ = read_term(text) catch e { return "{e.line_number else 0}: {e.message}" }
  "no mistake"
}

test "reads topics in the file's order, and lessons in date order" {
  term = read_term("""
    # Spring
    topic Mean, median and C# | 40 min
    lesson 2027-01-13 | 30

      Lesson  2027-01-11|50min
    topic Angles | 25 min
    """)
  expect term.topics.map(topic => "{topic.name}={topic.minutes}")
    == ["Mean, median and C#=40", "Angles=25"]
  expect term.lessons.map(lesson => "{lesson.date}={lesson.minutes}")
    == ["2027-01-11=50", "2027-01-13=30"]
}

test "names the line of each mistake" {
  expect mistake_in("\ntopik A | 5") == "2: a line can't begin with \"topik\""
  expect mistake_in("topic A") == "1: expected \"topic NAME | 40 min\""
  expect mistake_in("topic | 5") == "1: the topic has no name"
  expect mistake_in("topic A b | 5\ntopic a  B | 5") == "2: there's already a topic \"a B\""
  expect mistake_in("lesson 2027-01-11").starts_with("1: expected \"lesson 2027-01-31 | 50 min\"")
  expect mistake_in("lesson 2027-02-30 | 5")
    == "1: expected a real date such as 2027-01-31, not \"2027-02-30\""
}

test "refuses a length that isn't a whole number of minutes in range" {
  length = each("", "0", "-5", "1.5", "1h", "1000001", "99999999999999999999")
  expect mistake_in("topic A | {length}")
    == "1: expected minutes from 1 to 1000000, as in \"40 min\", not \"{length}\""
}
