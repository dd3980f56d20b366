import ./reader

const sound = """
  gaps 2 3
  topic A | 20
  topic B | 20 | after A
  lesson 2027-01-01 | 30 | taught
    new A | 10
  lesson 2027-01-02 | 30
    new A | 10
    new B | 20
  lesson 2027-01-03 | 30 | canceled
  lesson 2027-01-06 | 30
    review A | 5
    review B | 5
  lesson 2027-01-11 | 30
    review A | 5
    review B | 5
  """

// Audits the sound plan with one change, made either to the plan alone or to the teacher's file
// too.
fn verdict(from: Str, to: Str, is_given: Bool = false, left_out: [LeftOut] = []) -> Rule? {
  expect sound.contains(from)
  revised = sound.replace(from, to)
  given = if is_given { revised } else { copy sound }
  broken_rule(reader.read_term(given), reader.read_term(revised), left_out)
}

test "accepts a sound plan" { expect verdict("gaps", "gaps") is none }

test "catches a change to what the teacher wrote" {
  expect verdict("taught\n  new A | 10", "taught") == :record
  expect verdict(" | canceled", "") == :record
  expect verdict("topic B | 20", "topic B | 25") == :record
}

test "catches an overfull lesson, and a canceled one that's used" {
  expect verdict("01-02 | 30", "01-02 | 29", is_given: true) == :capacity
  expect verdict("canceled", "canceled\n  review A | 5") == :capacity
}

test "catches a topic before the end of its prerequisite, even in one lesson" {
  expect verdict("new A | 10\n  new B | 20", "new B | 20\n  new A | 10") == :prerequisites
}

test "catches reviews that are early, don't widen or weren't asked for" {
  expect verdict("gaps 2 3", each("gaps 5 6", "gaps 2 6", "gaps 2"), is_given: true) == :spacing
  expect verdict("01-11", "01-10", is_given: true) == :spacing
  expect verdict("new B | 20", "new B | 19") == :spacing
}

test "catches what's lost, doubled or wrongly named" {
  extra_topic = "topic C | 5\nlesson 2027-01-01"
  no_time = LeftOut { topic: 2, reason: :no_time(5, 0) }
  expect verdict("lesson 2027-01-01", extra_topic, is_given: true) == :accounting
  expect verdict("lesson 2027-01-01", extra_topic, is_given: true, left_out: [no_time]) is none
  expect verdict("gaps 2 3", "gaps 2 3 4", is_given: true) == :accounting
  expect verdict("topic B | 20", "topic B | 19", is_given: true) == :accounting
  expect verdict("gaps", "gaps", left_out: [LeftOut { ..no_time, topic: 1 }]) == :accounting
}
