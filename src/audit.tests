import ./reader

const sound = """
  gaps 2 3
  topic A | 20
  topic B | 20 | after A
  lesson 2027-01-01 | 30 | taught
    new A | 10
  lesson 2027-01-02 | 30
    new A | 10
    new B | 20
  lesson 2027-01-03 | 30 | canceled
  lesson 2027-01-06 | 30
    review A | 5
    review B | 5
  lesson 2027-01-11 | 30
    review A | 5
    review B | 5
  """

fn audit_texts(
  given: Str,
  revised: Str,
  left_out: [LeftOut] = [],
  outcomes: [Outcome] = [],
) -> Rule? {
  broken_rule(
    TermFile { text: given, term: reader.read_term(given) },
    TermFile { text: revised, term: reader.read_term(revised) },
    left_out,
    outcomes,
  )
}

// Audits the sound plan with one change, made either to the plan alone or to the teacher's file
// too.
fn verdict(from: Str, to: Str, is_given: Bool = false, left_out: [LeftOut] = []) -> Rule? {
  expect sound.contains(from)
  revised = sound.replace(from, to)
  given = if is_given { revised } else { copy sound }
  audit_texts(given, revised, left_out)
}

test "accepts a sound plan" { expect verdict("gaps", "gaps") is none }

test "catches a change to what the teacher wrote" {
  expect verdict("taught\n  new A | 10", "taught") == :record
  expect verdict(" | canceled", "") == :record
  expect verdict("topic B | 20", "topic B | 25") == :record
}

test "catches a change that reads back the same" {
  given = "# Spring\n\n" + sound.replace("  new B", "  # Bring rulers.\n  new B") + "\n"
  expect audit_texts(given, given) is none

  (from, to) = each(
    ("# Spring\n", ""),
    ("\n\n", "\n"),
    ("  # Bring rulers.\n", ""),
    ("taught\n  new A | 10", "taught\n  new A | 10 min"),
    ("canceled", "cancelled"),
    ("gaps 2 3\n", "gaps 2 3\r\n"),
    ("# Spring", "\u{feff}# Spring"),
    ("01-11 | 30\n", "01-11 | 30\n  # Added\n"),
  )
  expect audit_texts(given, given.replace(from, to)) == :record
  expect audit_texts(given, given + "\n") == :record
}

test "lets the plan be rewritten, and a last line be ended" {
  expect verdict("review B | 5", "REVIEW b|5 min") is none
  expect audit_texts(sound + "\n# End", sound + "\n# End" + each("\n", "\r\n")) is none
  expect audit_texts(sound + "\n# End", sound + "\n# End.") == :record
}

test "catches an overfull lesson, and a canceled one that's used" {
  expect verdict("01-02 | 30", "01-02 | 29", is_given: true) == :capacity
  expect verdict("canceled", "canceled\n  review A | 5") == :capacity
}

test "catches a topic before the end of its prerequisite, even in one lesson" {
  expect verdict("new A | 10\n  new B | 20", "new B | 20\n  new A | 10") == :prerequisites
}

test "catches reviews that are early, don't widen or weren't asked for" {
  expect verdict("gaps 2 3", each("gaps 5 6", "gaps 2 6", "gaps 2"), is_given: true) == :spacing
  expect verdict("01-11", "01-10", is_given: true) == :spacing
  expect verdict("new B | 20", "new B | 19") == :spacing
}

test "lets a review be early by the leeway, but no more, and only if its gap widens" {
  expect verdict("gaps 2 3", "gaps 6 7\nleeway 2", is_given: true) is none
  expect verdict("gaps 2 3", "gaps 6 8\nleeway 2", is_given: true) == :spacing

  narrowed = "leeway 2\n" + sound.replace("01-11", "01-10")
  expect audit_texts(narrowed, narrowed) == :spacing
}

test "passes over a recap on the same day, but only if it was taught" {
  recapped = "gaps 2\ntopic A | 20\nlesson 2027-01-01 | 30 | taught\nnew A | 20\nreview A | 5\n"
  reviewed = recapped + "lesson 2027-01-03 | 30\nreview A | 5\n"
  expect audit_texts(reviewed, reviewed) is none
  expect audit_texts(recapped, recapped) == :accounting
  expect audit_texts(reviewed, reviewed + "review A | 5\n") == :spacing
}

test "catches what's lost, doubled or wrongly named" {
  extra_topic = "topic C | 5\nlesson 2027-01-01"
  no_time = LeftOut { topic: 2, reason: :topic(:no_time(5, 0, none)) }
  expect verdict("lesson 2027-01-01", extra_topic, is_given: true) == :accounting
  expect verdict("lesson 2027-01-01", extra_topic, is_given: true, left_out: [no_time]) is none
  expect verdict("gaps 2 3", "gaps 2 3 4", is_given: true) == :accounting
  expect verdict("topic B | 20", "topic B | 19", is_given: true) == :accounting
  expect verdict("gaps", "gaps", left_out: [LeftOut { ..no_time, topic: 1 }]) == :accounting
}

// Audits a file as if a run had left it as it was.
fn exam_verdict(file: Str, outcome: Outcome, left_out: [LeftOut] = []) -> Rule? {
  audit_texts(file, file, left_out, [outcome])
}

test "catches a test that's early, cut short, doubled or wrongly reported" {
  unplanned = "test X | 2027-01-06 | 10 | covers B\n{sound}\n"
  planned = unplanned + "sit X | 10\n"
  expect exam_verdict(planned, :planned(4, [0])) is none
  expect exam_verdict(unplanned, :no_room) is none

  expect exam_verdict(planned, each(:done, :no_room, :planned(3, [0]), :planned(4, [1]))) == :exams
  expect exam_verdict(unplanned, each(:done, :planned(4, [0]))) == :exams
  expect exam_verdict(planned + "sit X | 10\n", :planned(4, [0])) == :exams
  expect exam_verdict(unplanned + "sit X | 9\n", :planned(4, [0])) == :exams
  expect exam_verdict(planned.replace("X | 2027-01-06", "X | 2027-01-12"), :planned(4, [0]))
    == :exams
}

test "catches a test that's planned again after it was sat" {
  sat = "test X | 2027-01-06 | 10\n{sound.replace("taught", "taught\nsit X | 1")}\n"
  expect exam_verdict(sat, :done) is none
  expect exam_verdict(sat + "sit X | 10\n", each(:done, :planned(4, []))) == :exams
}

test "catches a review that makes a topic shorter for a test, or pushes it out of the term" {
  start = """
    gaps 1
    topic A | 20
    topic B | 20
    test X | 2027-01-03 | 10 | covers B
    lesson 2027-01-01 | 20
      new A | 20
    lesson 2027-01-02 | 20
      review A | 5

    """
  no_time = LeftOut { topic: 1, reason: :topic(:no_time(20, 15, 0)) }
  expect exam_verdict(start, :no_room, [no_time]) == :readiness
  expect exam_verdict(start.replace(" | covers B", ""), :no_room, [no_time]) is none

  rest = """
      new B | 15
    lesson 2027-01-03 | 20
      sit X | 10
      new B | 5
    lesson 2027-01-04 | 20
      review B | 5
    """
  expect exam_verdict(start + rest, :planned(2, [5])) == :readiness
}
