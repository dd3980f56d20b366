// The plan for topics and their reviews, and the reasons for what doesn't fit.
import server/scenarios { run_command }
import ./helpers {
  expect_refused, printed_after_lessons, printed_plan, saved_plan, small_term, with_term,
}

test "prints each lesson, and what doesn't fit" with scenarios {
  term = """
    gaps 1, 2, 5 days
    topic Angles | 60 min
    topic Circles | 90 min
    topic Spheres | 10 min | after Circles
    lesson 2027-01-08 | 50 min | canceled
    lesson 2027-01-11 | 50 min | taught
      new Angles | 50 min
    lesson 2027-01-11 | 30 min
    lesson 2027-01-13 | 30 min
    """
  with_term(term, () => {
    expect run_command("term.txt").stdout == """
      Fri 2027-01-08  (canceled)
      Mon 2027-01-11  (taught, 50 of 50 min)
         50 min  new       Angles (to be continued)
      Mon 2027-01-11 #2  (10 of 30 min)
         10 min  more      Angles
      Wed 2027-01-13  (5 of 30 min)
          5 min  review 1  Angles (after 2 days)

      What moved
        Angles
          teaching  was  not planned
                    now  Mon 2027-01-11 #2 (10 min)
          reviews   was  not planned
                    now  Wed 2027-01-13

      Doesn't fit
        Angles, reviews 2 to 3: needs a gap of 3 days from Wed 2027-01-13 to keep widening, but no lesson is that late
        Circles: needs 90 min, but the term has 45 min left for it after Angles
        Spheres: has to come after Circles, which doesn't fit

      """
  })
}

test "a gap may be given as 1 day" with scenarios {
  term = """
    gaps 1 day
    topic Angles | 30 min
    lesson 2027-01-11 | 50 min
    lesson 2027-01-12 | 50 min
    """
  with_term(term, () => {
    expect printed_plan() == """
      Mon 2027-01-11  (30 of 50 min)
         30 min  new       Angles
      Tue 2027-01-12  (5 of 50 min)
          5 min  review 1  Angles (after 1 day)

      There was no earlier plan to compare with.

      Everything fits.

      """
    expect saved_plan() == ["new Angles 30", "review Angles 5"]
  })
}

test "a repeated lesson line is a second lesson, so a canceled copy cancels nothing"
    with scenarios {
  with_term(small_term + "lesson 2027-01-11 | 50 | canceled\n", () => {
    expect printed_plan().contains("Mon 2027-01-11 #2  (canceled)\n")
    expect saved_plan() == ["new A 30", ""]
  })
}

test "prerequisites that go round in a circle are refused" with scenarios {
  term = """
    topic Fractions | 30 min | after Decimals
    topic Decimals | 30 min | after Fractions

    lesson 2027-01-11 | 50 min

    """
  circle = `"Fractions" after "Decimals" after "Fractions"`
  with_term(term, () => expect_refused("term.txt: prerequisites go round in a circle: {circle}"))
}

test "an unmarked lesson before a taught one is refused" with scenarios {
  term = """
    topic Fractions | 30 min

    lesson 2027-01-11 | 50 min
    lesson 2027-01-13 | 50 min | taught
      new Fractions | 30 min

    """
  message = "mark this lesson taught or canceled, since a later one (2027-01-13) is taught"
  with_term(term, () => expect_refused("term.txt:3: {message}"))
}

test "each topic that builds on one that doesn't fit names that one" with scenarios {
  term = """
    gaps 2 days

    topic Algebra | 120 min
    topic Graphs | 20 min | after Algebra
    topic Slopes | 10 min | after Graphs
    topic Angles | 30 min

    lesson 2027-01-11 | 50 min
    lesson 2027-01-13 | 50 min

    """
  with_term(term, () => {
    expect printed_plan() == """
      Mon 2027-01-11  (30 of 50 min)
         30 min  new       Angles
      Wed 2027-01-13  (5 of 50 min)
          5 min  review 1  Angles (after 2 days)

      There was no earlier plan to compare with.

      Doesn't fit
        Algebra: needs 120 min, but the term has 100 min left for it
        Graphs: has to come after Algebra, which doesn't fit
        Slopes: has to come after Algebra, which doesn't fit

      """
    expect saved_plan() == ["new Angles 30", "review Angles 5"]
  })
}

test "says when the time that's left is too broken up, or too full for a review" with scenarios {
  term = """
    gaps 1
    review-length 10
    topic A | 30
    topic B | 12
    lesson 2027-01-11 | 39
    lesson 2027-01-12 | 9
    """
  with_term(term, () => {
    expect printed_after_lessons().ends_with("""
      Doesn't fit
        A, review 1: needs a gap of 1 day from Mon 2027-01-11, but no lesson that late has 10 min free
        B: needs 12 min, but the 18 min left for it after A can't be used without a part shorter than 10 min

      """)
  })
}

test "a topic that lacks time is told which one it comes after" with scenarios {
  term = """
    gaps 2 days
    shortest-part 40 min
    topic Algebra | 100 min
    topic Fractions | 50 min
    topic Ratio | 30 min
    topic Angles | 20 min
    lesson 2027-01-11 | 35 min
    lesson 2027-01-13 | 50 min
    """
  with_term(term, () => {
    expect printed_plan() == """
      Mon 2027-01-11  (0 of 35 min)
      Wed 2027-01-13  (50 of 50 min)
         50 min  new       Fractions

      There was no earlier plan to compare with.

      Doesn't fit
        Algebra: needs 100 min, but the term has 85 min left for it
        Fractions, review 1: needs a gap of 2 days from Wed 2027-01-13, but no lesson is that late
        Ratio: needs 30 min, but the term has 0 min left for it after Fractions
        Angles: needs 20 min, but the term has 0 min left for it after Fractions

      """
    expect saved_plan() == ["", "new Fractions 50"]
  })
}

test "a topic whose time is too broken up is told which one it comes after" with scenarios {
  term = """
    gaps 2 days
    topic Angles | 20 min
    topic Area | 22 min
    topic Volume | 12 min
    lesson 2027-01-11 | 50 min
    lesson 2027-01-13 | 18 min
    """
  with_term(term, () => {
    expect printed_plan() == """
      Mon 2027-01-11  (42 of 50 min)
         20 min  new       Angles
         22 min  new       Area
      Wed 2027-01-13  (10 of 18 min)
          5 min  review 1  Angles (after 2 days)
          5 min  review 1  Area (after 2 days)

      There was no earlier plan to compare with.

      Doesn't fit
        Volume: needs 12 min, but the 16 min left for it after Area can't be used without a part shorter than 10 min

      """
    expect saved_plan() == ["new Angles 20, new Area 22", "review Angles 5, review Area 5"]
  })
}
