import ./planner
import ./reader

fn rewritten(text: Str) -> Text {
  term = reader.read_term(text)
  with_plan(text, term, planner.make_plan(term).lessons)
}

test "replaces the plan, and keeps taught lessons and comments to the letter" {
  before = """
    gaps 1
    lesson 2027-01-13 | 50
      # Book the projector.
      new Dropped | 50 min

    LESSON 2027-01-11|50|Taught
    new   angles|30
    lesson 2027-01-12 | 50 | canceled
      review Angles | 5 min
    # The end
    topic Angles | 30
    """
  after = """
    gaps 1
    lesson 2027-01-13 | 50
      review Angles | 5 min
      # Book the projector.

    LESSON 2027-01-11|50|Taught
    new   angles|30
    lesson 2027-01-12 | 50 | canceled
    # The end
    topic Angles | 30
    """
  expect rewritten(before) == after
  expect rewritten(after) == after
}

test "keeps a byte order mark and Windows line endings, and ends an unfinished last line" {
  text = "\u{feff}lesson 2027-01-11 | 30\r\ntopic É | 40\r\nlesson 2027-01-12 | 30"
  expect rewritten(text)
    == "\u{feff}lesson 2027-01-11 | 30\r\n  new É | 30 min\r\ntopic É | 40\r\n"
      + "lesson 2027-01-12 | 30\r\n  new É | 10 min\r\n"
  expect rewritten("") == ""
}

test "a plan that's only spelled differently is tidied around its comments" {
  newline = each("\n", "\r\n")
  start = "topic Place value | 20\ntopic B | 5\nlesson 2027-01-11 | 50\n  # First\n"
  before = start + "NEW place  VALUE|20\n\t# Hard\n  new b | 5"
  after = start + "  new Place value | 20 min\n\t# Hard\n  new B | 5 min\n"
  expect rewritten(before.replace("\n", newline)) == after.replace("\n", newline)
}

test "a plan that only loses a removed topic has changed, so its comments go below" {
  start = "topic A | 20\nlesson 2027-01-11 | 50\n"
  expect rewritten(start + "  # First\n  new A | 20 min\n  new Dropped | 5 min\n")
    == start + "  new A | 20 min\n  # First\n"
}
