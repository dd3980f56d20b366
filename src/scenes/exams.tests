// The teacher's tests: their lessons, the reviews that give way to them, and what's said of them.
import server/scenarios { read_file }
import ./helpers { expect_refused, printed_after_lessons, printed_plan, saved_plan, with_term }

test "a test that covers an unknown topic is refused" with scenarios {
  term = """
    topic Fractions | 45 min
    test Unit 1 | 2027-01-13 | 20 min | covers Fractoins

    lesson 2027-01-11 | 50 min
    lesson 2027-01-13 | 50 min
    """
  with_term(term, () => expect_refused("term.txt:2: there's no topic \"Fractoins\""))
}

test "a test goes at the start of the first lesson on or after its date" with scenarios {
  term = """
    gaps 2, 7 days

    topic Fractions | 45 min
    topic Angles | 60 min
    test Unit 1 | 2027-01-14 | 20 min | covers Fractions

    lesson 2027-01-11 | 50 min
    lesson 2027-01-13 | 50 min
    lesson 2027-01-15 | 35 min
    lesson 2027-01-18 | 50 min
    lesson 2027-01-20 | 50 min
    lesson 2027-01-25 | 50 min
    """
  with_term(term, () => {
    expect printed_plan() == """
      Mon 2027-01-11  (45 of 50 min)
         45 min  new       Fractions
      Wed 2027-01-13  (50 of 50 min)
          5 min  review 1  Fractions (after 2 days)
         45 min  new       Angles (to be continued)
      Fri 2027-01-15  (35 of 35 min)
         20 min  test      Unit 1
         15 min  more      Angles
      Mon 2027-01-18  (5 of 50 min)
          5 min  review 1  Angles (after 3 days)
      Wed 2027-01-20  (5 of 50 min)
          5 min  review 2  Fractions (after 7 days)
      Mon 2027-01-25  (5 of 50 min)
          5 min  review 2  Angles (after 7 days)

      There was no earlier plan to compare with.

      Everything fits.

      """
    expect saved_plan() == [
      "new Fractions 45",
      "review Fractions 5, new Angles 45",
      "sit Unit 1 20, new Angles 15",
      "review Angles 5",
      "review Fractions 5",
      "review Angles 5",
    ]
  })
}

test "a test whose lesson is canceled moves to the next that can hold all of it" with scenarios {
  term = """
    gaps 2 days

    topic Fractions | 50 min
    test Unit 1 | 2027-01-13 | 40 min | covers Fractions

    lesson 2027-01-11 | 50 min | taught
      new Fractions | 50 min
    lesson 2027-01-13 | 50 min | canceled
      sit Unit 1 | 40 min
      review Fractions | 5 min
    lesson 2027-01-15 | 35 min
    lesson 2027-01-18 | 50 min
    """
  with_term(term, () => {
    expect printed_plan() == """
      Mon 2027-01-11  (taught, 50 of 50 min)
         50 min  new       Fractions
      Wed 2027-01-13  (canceled)
      Fri 2027-01-15  (5 of 35 min)
          5 min  review 1  Fractions (after 4 days)
      Mon 2027-01-18  (40 of 50 min)
         40 min  test      Unit 1

      What moved
        Unit 1
          test      was  Wed 2027-01-13
                    now  Mon 2027-01-18
        Fractions
          reviews   was  Wed 2027-01-13
                    now  Fri 2027-01-15

      Everything fits.

      """
    expect saved_plan() == ["new Fractions 50", "", "review Fractions 5", "sit Unit 1 40"]
  })
}

test "a test that was sat is done, whatever its date and minutes" with scenarios {
  term = """
    gaps 2 days

    topic Fractions | 60 min
    test Unit 1 | 2027-01-18 | 30 min | covers Fractions
    test Baseline | 2027-01-11 | 15 min

    lesson 2027-01-11 | 50 min | taught
      new Fractions | 30 min
      sit Unit 1 | 20 min
    lesson 2027-01-13 | 50 min
      new Fractions | 30 min
    lesson 2027-01-15 | 35 min
      review Fractions | 5 min
    lesson 2027-01-18 | 50 min
    """
  with_term(term, () => {
    expect printed_plan() == """
      Mon 2027-01-11  (taught, 50 of 50 min)
         30 min  new       Fractions (to be continued)
         20 min  test      Unit 1
      Wed 2027-01-13  (45 of 50 min)
         15 min  test      Baseline
         30 min  more      Fractions
      Fri 2027-01-15  (5 of 35 min)
          5 min  review 1  Fractions (after 2 days)
      Mon 2027-01-18  (0 of 50 min)

      Kept as taught, but worth checking
        Mon 2027-01-11 has Unit 1 before Fractions was finished

      What moved
        Baseline
          test      was  not planned
                    now  Wed 2027-01-13

      Everything fits.

      """
    expect saved_plan() == [
      "new Fractions 30, sit Unit 1 20",
      "sit Baseline 15, new Fractions 30",
      "review Fractions 5",
      "",
    ]
  })
}

test "a test that was sat gets a note for each topic that wasn't finished by its line"
    with scenarios {
  term = """
    topic A | 10
    topic B | 10
    topic C | 10
    test Quiz\u{1b} | 2027-03-01 | 30 | covers C | covers B | covers A
    lesson 2027-01-11 | 50 | taught
      new A | 10
      new C | 5
      sit quiz\u{1b} | 20
      new B | 10
      new C | 5
    """
  with_term(term, () => {
    expect printed_plan().starts_with("""
      Mon 2027-01-11  (taught, 50 of 50 min)
         10 min  new       A
          5 min  new       C (to be continued)
         20 min  test      Quiz\u{fffd}
         10 min  new       B
          5 min  more      C

      Kept as taught, but worth checking
        Mon 2027-01-11 has Quiz\u{fffd} before B was finished
        Mon 2027-01-11 has Quiz\u{fffd} before C was finished

      Nothing moved.
      """)
    expect read_file("term.txt") == term
  })
}

test "a review passes over a lesson that a test's topic needs" with scenarios {
  term = """
    gaps 2, 3 days

    topic Fractions | 50 min
    topic Decimals | 50 min | after Fractions
    test Unit 1 | 2027-01-15 | 30 min | covers Fractions | covers Decimals

    lesson 2027-01-11 | 50 min
    lesson 2027-01-13 | 50 min
    lesson 2027-01-15 | 35 min
    lesson 2027-01-18 | 50 min
    lesson 2027-01-20 | 50 min
    lesson 2027-01-22 | 35 min
    """
  with_term(term, () => {
    expect printed_plan() == """
      Mon 2027-01-11  (50 of 50 min)
         50 min  new       Fractions
      Wed 2027-01-13  (50 of 50 min)
         50 min  new       Decimals
      Fri 2027-01-15  (35 of 35 min)
         30 min  test      Unit 1
          5 min  review 1  Fractions (after 4 days)
      Mon 2027-01-18  (5 of 50 min)
          5 min  review 1  Decimals (after 5 days)
      Wed 2027-01-20  (5 of 50 min)
          5 min  review 2  Fractions (after 5 days)
      Fri 2027-01-22  (0 of 35 min)

      There was no earlier plan to compare with.

      Doesn't fit
        Decimals, review 2: needs a gap of 6 days from Mon 2027-01-18 to keep widening, but no lesson is that late

      """
    expect saved_plan() == [
      "new Fractions 50",
      "new Decimals 50",
      "sit Unit 1 30, review Fractions 5",
      "review Decimals 5",
      "review Fractions 5",
      "",
    ]

    first_run = read_file("term.txt")
    expect printed_after_lessons() == """
      Nothing moved.

      Doesn't fit
        Decimals, review 2: needs a gap of 6 days from Mon 2027-01-18 to keep widening, but no lesson is that late

      """
    expect read_file("term.txt") == first_run
  })
}

test "a review that finds no harmless lesson says that a test's topics need the time"
    with scenarios {
  term = """
    gaps 2 days

    topic Fractions | 50 min
    topic Angles | 45 min
    topic Ratio | 50 min
    test Final | 2027-01-18 | 50 min | all topics

    lesson 2027-01-11 | 50 min
    lesson 2027-01-13 | 50 min
    lesson 2027-01-15 | 50 min
    lesson 2027-01-18 | 50 min
    """
  with_term(term, () => {
    expect printed_plan() == """
      Mon 2027-01-11  (50 of 50 min)
         50 min  new       Fractions
      Wed 2027-01-13  (50 of 50 min)
          5 min  review 1  Fractions (after 2 days)
         45 min  new       Angles
      Fri 2027-01-15  (50 of 50 min)
         50 min  new       Ratio
      Mon 2027-01-18  (50 of 50 min)
         50 min  test      Final

      There was no earlier plan to compare with.

      Doesn't fit
        Angles, review 1: needs a gap of 2 days from Wed 2027-01-13, but a test's topics need the time
        Ratio, review 1: needs a gap of 2 days from Fri 2027-01-15, but no lesson that late has 5 min free

      """
    expect saved_plan()
      == ["new Fractions 50", "review Fractions 5, new Angles 45", "new Ratio 50", "sit Final 50"]
  })
}

test "when giving way isn't enough, the test keeps its lesson and what's short is named"
    with scenarios {
  term = """
    gaps 2 days

    topic Angles | 50 min
    topic Fractions | 70 min
    topic Ratio | 15 min
    test Mock | 2027-01-16 | 90 min
    test Unit 1 | 2027-01-15 | 20 min | covers Ratio | covers Fractions

    lesson 2027-01-11 | 50 min
    lesson 2027-01-13 | 50 min
    lesson 2027-01-15 | 50 min
    lesson 2027-01-18 | 50 min
    lesson 2027-01-20 | 50 min
    """
  with_term(term, () => {
    expect printed_plan() == """
      Mon 2027-01-11  (50 of 50 min)
         50 min  new       Angles
      Wed 2027-01-13  (50 of 50 min)
         50 min  new       Fractions (to be continued)
      Fri 2027-01-15  (45 of 50 min)
         20 min  test      Unit 1
          5 min  review 1  Angles (after 4 days)
         20 min  more      Fractions
      Mon 2027-01-18  (20 of 50 min)
          5 min  review 1  Fractions (after 3 days)
         15 min  new       Ratio
      Wed 2027-01-20  (5 of 50 min)
          5 min  review 1  Ratio (after 2 days)

      There was no earlier plan to compare with.

      Doesn't fit
        Unit 1: Fractions is 20 min short on Fri 2027-01-15
        Unit 1: Ratio is 15 min short on Fri 2027-01-15
        Mock: needs 90 min, but no lesson on or after Sat 2027-01-16 has room

      """
    expect saved_plan() == [
      "new Angles 50",
      "new Fractions 50",
      "sit Unit 1 20, review Angles 5, new Fractions 20",
      "review Fractions 5, new Ratio 15",
      "review Ratio 5",
    ]
  })
}

test "a topic is short by what's untaught when its test begins, even if it's left out"
    with scenarios {
  term = """
    gaps 30
    topic Too long | 500
    topic Done | 10
    topic Late | 60
    test Final | 2027-01-11 | 30 | all topics
    lesson 2027-01-08 | 50 | taught
      new Done | 15
      new Too long | 20
    lesson 2027-01-11 | 20
    lesson 2027-01-11 | 70
    """
  with_term(term, () => {
    expect printed_after_lessons().contains("""
      Doesn't fit
        Final: Too long is 480 min short on Mon 2027-01-11 #2
        Final: Late is 40 min short on Mon 2027-01-11 #2
        Done, review 1:
      """)
  })
}

test "a test that comes more than 7 days after its date is named" with scenarios {
  term = """
    gaps 2 days

    topic Fractions | 30 min

    test Mock | 2027-01-13 | 45 min | covers Fractions
    test Oral | 2027-01-15 | 10 min
    test Quiz | 2027-01-14 | 20 min

    lesson 2027-01-11 | 35 min
    lesson 2027-01-13 | 35 min
    lesson 2027-01-22 | 15 min
    lesson 2027-01-22 | 35 min
    lesson 2027-03-26 | 50 min

    """
  with_term(term, () => {
    expect printed_plan() == """
      Mon 2027-01-11  (30 of 35 min)
         30 min  new       Fractions
      Wed 2027-01-13  (5 of 35 min)
          5 min  review 1  Fractions (after 2 days)
      Fri 2027-01-22  (10 of 15 min)
         10 min  test      Oral
      Fri 2027-01-22 #2  (20 of 35 min)
         20 min  test      Quiz
      Fri 2027-03-26  (45 of 50 min)
         45 min  test      Mock

      There was no earlier plan to compare with.

      Doesn't fit
        Mock: is set for Wed 2027-01-13, but comes 72 days later, on Fri 2027-03-26
        Quiz: is set for Thu 2027-01-14, but comes 8 days later, on Fri 2027-01-22 #2

      """
    expect saved_plan()
      == ["new Fractions 30", "review Fractions 5", "sit Oral 10", "sit Quiz 20", "sit Mock 45"]
  })
}

test "a late test is named ahead of its short topics, unless it's done" with scenarios {
  term = """
    gaps 2 days

    topic Fractions | 30 min

    test Baseline | 2026-12-14 | 15 min
    test Final | 2026-03-26 | 30 min | all topics

    lesson 2027-01-08 | 35 min | taught
      sit Baseline | 15 min
    lesson 2027-01-11 | 35 min
    lesson 2027-01-13 | 35 min
    lesson 2027-01-15 | 35 min

    """
  with_term(term, () => {
    expect printed_plan() == """
      Fri 2027-01-08  (taught, 15 of 35 min)
         15 min  test      Baseline
      Mon 2027-01-11  (30 of 35 min)
         30 min  test      Final
      Wed 2027-01-13  (30 of 35 min)
         30 min  new       Fractions
      Fri 2027-01-15  (5 of 35 min)
          5 min  review 1  Fractions (after 2 days)

      What moved
        Final
          test      was  not planned
                    now  Mon 2027-01-11
        Fractions
          teaching  was  not planned
                    now  Wed 2027-01-13 (30 min)
          reviews   was  not planned
                    now  Fri 2027-01-15

      Doesn't fit
        Final: is set for Thu 2026-03-26, but comes 291 days later, on Mon 2027-01-11
        Final: Fractions is 30 min short on Mon 2027-01-11

      """
    expect saved_plan()
      == ["sit Baseline 15", "sit Final 30", "new Fractions 30", "review Fractions 5"]
  })
}
