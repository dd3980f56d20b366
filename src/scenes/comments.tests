// Comments among a lesson's lines, and lessons that are commented out.
import server/scenarios { read_file }
import ./helpers { expect_refused, printed_plan, with_term }

test "comments keep their places in a lesson whose plan is the same" with scenarios {
  term = """
    gaps 2 days

    topic Fractions | 30 min
    topic Angles | 20 min

    lesson 2027-01-11 | 50 min
      # bring rulers
      new Fractions | 30 min
      # the one above is hard
      new Angles | 20 min
      # collect homework
    lesson 2027-01-14 | 50 min
      review Fractions | 5 min
      review Angles | 5 min

    """
  with_term(term, () => {
    expect printed_plan() == """
      Mon 2027-01-11  (50 of 50 min)
         30 min  new       Fractions
         20 min  new       Angles
      Thu 2027-01-14  (10 of 50 min)
          5 min  review 1  Fractions (after 3 days)
          5 min  review 1  Angles (after 3 days)

      Nothing moved.

      Everything fits.

      """
    expect read_file("term.txt") == term
  })
}

test "the lines of a lesson that's commented out with a remark are refused" with scenarios {
  term = """
    gaps 2 days

    topic Fractions | 30 min
    topic Angles | 20 min

    lesson 2027-01-11 | 50 min | taught
      new Fractions | 30 min
      # snow: lesson 2027-01-12 | 20 min
      new Angles | 20 min
    lesson 2027-01-14 | 50 min
      review Fractions | 5 min
      review Angles | 5 min

    """
  with_term(
    term,
    () => expect_refused("term.txt:9: a \"new\" line has to be right under its lesson"),
  )
}

test "a comment may mention a lesson, or hide one that has no lines" with scenarios {
  term = """
    gaps 2 days

    topic Fractions | 30 min
    topic Angles | 20 min

    lesson 2027-01-11 | 50 min | taught
      new Fractions | 30 min
      # lesson 2027-01-14 needs rulers
      # good lesson | keep the slides
      new Angles | 20 min
      # snow: lesson 2027-01-12 | 20 min
    lesson 2027-01-14 | 50 min
      review Fractions | 5 min
      review Angles | 5 min

    """
  with_term(term, () => {
    expect printed_plan() == """
      Mon 2027-01-11  (taught, 50 of 50 min)
         30 min  new       Fractions
         20 min  new       Angles
      Thu 2027-01-14  (10 of 50 min)
          5 min  review 1  Fractions (after 3 days)
          5 min  review 1  Angles (after 3 days)

      Nothing moved.

      Everything fits.

      """
    expect read_file("term.txt") == term
  })
}
