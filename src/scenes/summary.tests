// The summary of what moved since the last run.
import server/scenarios { read_file }
import ./helpers { edit_term, printed_after_lessons, printed_plan, saved_plan, with_term }

test "tells what moved since the last run" with scenarios {
  term = """
    gaps 2
    topic Angles | 50
    topic Circles | 45 | after Angles
    lesson 2027-01-11 | 50
    lesson 2027-01-13 | 50
    lesson 2027-01-15 | 50
    """
  with_term(term, () => {
    expect printed_after_lessons()
      == "There was no earlier plan to compare with.\n\nEverything fits.\n"
    edit_term("2027-01-11 | 50", "2027-01-11 | 50 | taught")
    expect printed_after_lessons() == "Nothing moved.\n\nEverything fits.\n"

    edit_term("2027-01-13 | 50", "2027-01-13 | 50 | canceled")
    expect printed_after_lessons() == """
      What moved
        Angles
          reviews   was  Wed 2027-01-13
                    now  Fri 2027-01-15
        Circles
          teaching  was  Wed 2027-01-13 (45 min)
                    now  Fri 2027-01-15 (45 min)
          reviews   was  Fri 2027-01-15
                    now  not planned

      Doesn't fit
        Circles, review 1: needs a gap of 2 days from Fri 2027-01-15, but no lesson is that late

      """

    edit_term("topic Circles | 45 | after Angles", "")
    expect printed_after_lessons()
      == "What moved\n  Circles\n    removed, as it's no longer a topic\n\nEverything fits.\n"
  })
}

test "tests that moved are listed first, in order of date, and one that lost its lesson is named"
    with scenarios {
  term = """
    gaps 1
    topic A | 10
    test Late | 2027-01-12 | 30
    test Early | 2027-01-11 | 30
    lesson 2027-01-11 | 50
    lesson 2027-01-12 | 50
    """
  with_term(term, () => {
    expect printed_after_lessons().ends_with("Everything fits.\n")
    edit_term("2027-01-11 | 50", "2027-01-11 | 50 | canceled")
    expect printed_after_lessons() == """
      What moved
        Early
          test      was  Mon 2027-01-11
                    now  Tue 2027-01-12
        Late
          test      was  Tue 2027-01-12
                    now  not planned
        A
          teaching  was  Mon 2027-01-11 (10 min)
                    now  Tue 2027-01-12 (10 min)
          reviews   was  Tue 2027-01-12
                    now  not planned

      Doesn't fit
        Late: needs 30 min, but no lesson on or after Tue 2027-01-12 has room
        A, review 1: needs a gap of 1 day from Tue 2027-01-12, but no lesson is that late

      """
  })
}

test "a test that's removed leaves the plan, as a removed topic does" with scenarios {
  with_term("lesson 2027-01-11 | 50\n  sit Quiz | 20 min\n  new A | 30 min\n", () => {
    expect printed_after_lessons() == """
      What moved
        Quiz
          removed, as it's no longer a test
        A
          removed, as it's no longer a topic

      Everything fits.

      """
    expect read_file("term.txt") == "lesson 2027-01-11 | 50\n"
  })
}

test "what's removed is listed last, once and in the file's order, which is kept" with scenarios {
  term = """
    gaps 2 days

    topic Fractions | 30 min

    lesson 2027-01-15 | 50 min
      sit Quiz | 20 min
    lesson 2027-01-11 | 50 min | cancelled
      new Fractions | 30 min
      new Angles | 20 min
    lesson 2027-01-13 | 50 min
      review Fractions | 5 min
      review ANGLES | 5 min

    """
  saved = """
    gaps 2 days

    topic Fractions | 30 min

    lesson 2027-01-15 | 50 min
      review Fractions | 5 min
    lesson 2027-01-11 | 50 min | cancelled
    lesson 2027-01-13 | 50 min
      new Fractions | 30 min

    """
  with_term(term.replace("\n", "\r\n"), () => {
    expect printed_plan() == """
      Mon 2027-01-11  (canceled)
      Wed 2027-01-13  (30 of 50 min)
         30 min  new       Fractions
      Fri 2027-01-15  (5 of 50 min)
          5 min  review 1  Fractions (after 2 days)

      What moved
        Fractions
          teaching  was  Mon 2027-01-11 (30 min)
                    now  Wed 2027-01-13 (30 min)
          reviews   was  Wed 2027-01-13
                    now  Fri 2027-01-15
        Quiz
          removed, as it's no longer a test
        Angles
          removed, as it's no longer a topic

      Everything fits.

      """
    expect read_file("term.txt") == saved.replace("\n", "\r\n")
  })
}

test "lessons whose order or minutes changed are listed, if nothing else moved" with scenarios {
  term = """
    gaps 2 days
    review-length 10 min

    topic Angles | 20 min
    topic Fractions | 30 min
    topic Ratio | 50 min

    test Quiz | 2027-01-15 | 25 min

    lesson 2027-01-11 | 50 min
      new Fractions | 30 min
      new Angles | 20 min
    lesson 2027-01-12 | 50 min
      new RATIO | 50 min
    lesson 2027-01-13 | 50 min
      review Fractions | 5 min
      review Angles | 5 min
    lesson 2027-01-14 | 50 min
      review Ratio | 5 min
    lesson 2027-01-15 | 50 min
      sit Quiz | 20 min

    """
  with_term(term, () => {
    expect printed_plan() == """
      Mon 2027-01-11  (50 of 50 min)
         20 min  new       Angles
         30 min  new       Fractions
      Tue 2027-01-12  (50 of 50 min)
         50 min  new       Ratio
      Wed 2027-01-13  (20 of 50 min)
         10 min  review 1  Angles (after 2 days)
         10 min  review 1  Fractions (after 2 days)
      Thu 2027-01-14  (10 of 50 min)
         10 min  review 1  Ratio (after 2 days)
      Fri 2027-01-15  (25 of 50 min)
         25 min  test      Quiz

      What moved
        Mon 2027-01-11: order or minutes changed
        Wed 2027-01-13: order or minutes changed
        Thu 2027-01-14: order or minutes changed
        Fri 2027-01-15: order or minutes changed

      Everything fits.

      """
    expect saved_plan() == [
      "new Angles 20, new Fractions 30",
      "new Ratio 50",
      "review Angles 10, review Fractions 10",
      "review Ratio 10",
      "sit Quiz 25",
    ]
  })
}
