// Leeway: the early reviews that it adds, and how it bears on the notes.
import server/scenarios { read_file }
import ./helpers { expect_refused, printed_after_lessons, printed_plan, saved_plan, with_term }

test "a leeway that's set twice is refused" with scenarios {
  term = """
    leeway 2 days
    leeway 3 days

    topic Fractions | 45 min

    lesson 2027-01-11 | 50 min
    """
  with_term(term, () => expect_refused("term.txt:2: \"leeway\" is set twice"))
}

test "with leeway, a review that would be lost takes the latest lesson" with scenarios {
  term = """
    gaps 2, 7 days
    leeway 3 days

    topic Fractions | 45 min

    lesson 2027-01-11 | 50 min
    lesson 2027-01-13 | 50 min
    lesson 2027-01-18 | 50 min
    lesson 2027-01-19 | 50 min
    """
  with_term(term, () => {
    expect printed_plan() == """
      Mon 2027-01-11  (45 of 50 min)
         45 min  new       Fractions
      Wed 2027-01-13  (5 of 50 min)
          5 min  review 1  Fractions (after 2 days)
      Mon 2027-01-18  (0 of 50 min)
      Tue 2027-01-19  (5 of 50 min)
          5 min  review 2  Fractions (after 6 days)

      There was no earlier plan to compare with.

      Everything fits.

      """
    expect saved_plan() == ["new Fractions 45", "review Fractions 5", "", "review Fractions 5"]

    first_run = read_file("term.txt")
    expect printed_plan() == """
      Mon 2027-01-11  (45 of 50 min)
         45 min  new       Fractions
      Wed 2027-01-13  (5 of 50 min)
          5 min  review 1  Fractions (after 2 days)
      Mon 2027-01-18  (0 of 50 min)
      Tue 2027-01-19  (5 of 50 min)
          5 min  review 2  Fractions (after 6 days)

      Nothing moved.

      Everything fits.

      """
    expect read_file("term.txt") == first_run
  })
}

test "a review that can slide doesn't use the leeway" with scenarios {
  term = """
    gaps 2, 7 days
    leeway 3 days

    topic Fractions | 45 min

    lesson 2027-01-11 | 50 min
    lesson 2027-01-13 | 50 min
    lesson 2027-01-19 | 50 min
    lesson 2027-01-29 | 50 min
    """
  with_term(term, () => {
    expect printed_plan() == """
      Mon 2027-01-11  (45 of 50 min)
         45 min  new       Fractions
      Wed 2027-01-13  (5 of 50 min)
          5 min  review 1  Fractions (after 2 days)
      Tue 2027-01-19  (0 of 50 min)
      Fri 2027-01-29  (5 of 50 min)
          5 min  review 2  Fractions (after 16 days)

      There was no earlier plan to compare with.

      Everything fits.

      """
    expect saved_plan() == ["new Fractions 45", "review Fractions 5", "", "review Fractions 5"]
  })
}

test "the reviews after an early one stay left out, and count from it" with scenarios {
  term = """
    gaps 2, 7, 14 days
    leeway 1 day

    topic Fractions | 50 min
    topic Angles | 50 min

    lesson 2027-01-11 | 50 min
    lesson 2027-01-12 | 50 min
    lesson 2027-01-13 | 50 min
    lesson 2027-01-14 | 50 min
    lesson 2027-01-19 | 50 min
    """
  with_term(term, () => {
    expect printed_plan() == """
      Mon 2027-01-11  (50 of 50 min)
         50 min  new       Fractions
      Tue 2027-01-12  (50 of 50 min)
         50 min  new       Angles
      Wed 2027-01-13  (5 of 50 min)
          5 min  review 1  Fractions (after 2 days)
      Thu 2027-01-14  (5 of 50 min)
          5 min  review 1  Angles (after 2 days)
      Tue 2027-01-19  (5 of 50 min)
          5 min  review 2  Fractions (after 6 days)

      There was no earlier plan to compare with.

      Doesn't fit
        Fractions, review 3: needs a gap of 14 days from Tue 2027-01-19, but no lesson is that late
        Angles, reviews 2 to 3: needs a gap of 7 days from Thu 2027-01-14, but no lesson is that late

      """
    expect saved_plan() == [
      "new Fractions 50", "new Angles 50", "review Fractions 5", "review Angles 5",
      "review Fractions 5",
    ]
  })
}

test "a review whose lesson is canceled may move to an earlier one" with scenarios {
  term = """
    gaps 2, 7 days
    leeway 2 days

    topic Fractions | 45 min

    lesson 2027-01-11 | 50 min | taught
      new Fractions | 45 min
    lesson 2027-01-13 | 50 min
      review Fractions | 5 min
    lesson 2027-01-18 | 50 min
    lesson 2027-01-20 | 50 min | canceled
      review Fractions | 5 min
    """
  with_term(term, () => {
    expect printed_plan() == """
      Mon 2027-01-11  (taught, 45 of 50 min)
         45 min  new       Fractions
      Wed 2027-01-13  (5 of 50 min)
          5 min  review 1  Fractions (after 2 days)
      Mon 2027-01-18  (5 of 50 min)
          5 min  review 2  Fractions (after 5 days)
      Wed 2027-01-20  (canceled)

      What moved
        Fractions
          reviews   was  Wed 2027-01-13, Wed 2027-01-20
                    now  Wed 2027-01-13, Mon 2027-01-18

      Everything fits.

      """
    expect saved_plan() == ["new Fractions 45", "review Fractions 5", "review Fractions 5", ""]
  })
}

test "early reviews take turns, each at the end of its lesson" with scenarios {
  term = """
    gaps 10 days
    leeway 3 days

    topic Fractions | 25 min
    topic Angles | 25 min
    topic Ratio | 40 min
    test Final | 2027-01-20 | 45 min | all topics

    lesson 2027-01-11 | 50 min
    lesson 2027-01-18 | 50 min
    lesson 2027-01-20 | 50 min
    """
  with_term(term, () => {
    expect printed_plan() == """
      Mon 2027-01-11  (50 of 50 min)
         25 min  new       Fractions
         25 min  new       Angles
      Mon 2027-01-18  (45 of 50 min)
         40 min  new       Ratio
          5 min  review 1  Angles (after 7 days)
      Wed 2027-01-20  (50 of 50 min)
         45 min  test      Final
          5 min  review 1  Fractions (after 9 days)

      There was no earlier plan to compare with.

      Doesn't fit
        Ratio, review 1: needs a gap of 10 days from Mon 2027-01-18, but no lesson is that late

      """
    expect saved_plan() == [
      "new Fractions 25, new Angles 25",
      "new Ratio 40, review Angles 5",
      "sit Final 45, review Fractions 5",
    ]
  })
}

test "a taught review is judged by its gap less the leeway" with scenarios {
  term = """
    gaps 2, 7 days
    leeway 2 days

    topic Fractions | 25 min
    topic Angles | 25 min

    lesson 2027-01-12 | 50 min | taught
      new Fractions | 25 min
      new Angles | 25 min
    lesson 2027-01-14 | 50 min | taught
      review Fractions | 5 min
      review Angles | 5 min
    lesson 2027-01-18 | 50 min | taught
      review Angles | 5 min
    lesson 2027-01-19 | 50 min | taught
      review Fractions | 5 min
    """
  with_term(term, () => {
    expect printed_plan() == """
      Tue 2027-01-12  (taught, 50 of 50 min)
         25 min  new       Fractions
         25 min  new       Angles
      Thu 2027-01-14  (taught, 10 of 50 min)
          5 min  review 1  Fractions (after 2 days)
          5 min  review 1  Angles (after 2 days)
      Mon 2027-01-18  (taught, 5 of 50 min)
          5 min  review 2  Angles (after 4 days)
      Tue 2027-01-19  (taught, 5 of 50 min)
          5 min  review 2  Fractions (after 5 days)

      Kept as taught, but worth checking
        Mon 2027-01-18 reviews Angles after 4 days, though it needed a gap of 5 days

      Nothing moved.

      Everything fits.

      """
    expect read_file("term.txt") == term
  })
}

test "a taught gap that didn't widen gets its note, whatever the leeway" with scenarios {
  term = """
    gaps 5, 7 days
    leeway 9 days
    topic Angles | 25 min
    lesson 2027-01-11 | 50 min | taught
      new Angles | 25 min
    lesson 2027-01-13 | 50 min | taught
      review Angles | 5 min
    lesson 2027-01-15 | 50 min | taught
      review Angles | 5 min
    """
  with_term(term, () => {
    expect printed_after_lessons() == """
      Kept as taught, but worth checking
        Fri 2027-01-15 reviews Angles after 2 days, though it needed a gap of 3 days

      Nothing moved.

      Everything fits.

      """
  })
}
