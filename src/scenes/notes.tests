// The notes on taught lessons that break a rule, and which taught reviews count.
import server/scenarios { read_file }
import ./helpers { printed_after_lessons, printed_plan, saved_plan, with_term }

test "a taught lesson that breaks the rules is kept, with a note" with scenarios {
  term = """
    topic A | 30
    topic B\u{1b} | 30 | after A
    lesson 2027-01-11 | 30 | taught
      review A | 5
      new B\u{1b} | 30
    """
  with_term(term, () => {
    expect printed_after_lessons().starts_with("""
      Kept as taught, but worth checking
        Mon 2027-01-11 lists 35 min, but was 30 min long
        Mon 2027-01-11 reviews A before it was finished, so that review doesn't count
        Mon 2027-01-11 teaches B\u{fffd} before A was finished

      Nothing moved.
      """)
    expect read_file("term.txt") == term
  })
}

test "a lesson marked taught before it was ever planned gets a note" with scenarios {
  with_term("topic A | 30\nlesson 2027-01-11 | 30 | taught\n", () => {
    expect printed_after_lessons()
      .contains("Mon 2027-01-11 lists nothing, so no topic counts as taught in it\n")
  })
}

test "a prerequisite that's named twice gets its note once" with scenarios {
  term = """
    gaps 2 days
    topic Fractions | 60 min
    topic Ratio | 30 min | after Fractions | after Fractions
    lesson 2027-01-11 | 50 min | taught
      new Ratio | 30 min
    lesson 2027-01-13 | 50 min
    """
  with_term(term, () => {
    expect printed_plan() == """
      Mon 2027-01-11  (taught, 30 of 50 min)
         30 min  new       Ratio
      Wed 2027-01-13  (5 of 50 min)
          5 min  review 1  Ratio (after 2 days)

      Kept as taught, but worth checking
        Mon 2027-01-11 teaches Ratio before Fractions was finished

      What moved
        Ratio
          reviews   was  not planned
                    now  Wed 2027-01-13

      Doesn't fit
        Fractions: needs 60 min, but the term has 45 min left for it

      """
    expect saved_plan() == ["new Ratio 30", "review Ratio 5"]
  })
}

test "a recap in a topic's own lesson doesn't use up a review" with scenarios {
  term = """
    topic Fractions | 30 min
    lesson 2027-01-11 | 50 min | taught
      new Fractions | 30 min
      review Fractions | 5 min
    lesson 2027-01-13 | 50 min
      review Fractions | 5 min
    lesson 2027-01-20 | 50 min
      review Fractions | 5 min
    lesson 2027-02-03 | 50 min
      review Fractions | 5 min
    """
  with_term(term, () => {
    expect printed_plan() == """
      Mon 2027-01-11  (taught, 35 of 50 min)
         30 min  new       Fractions
          5 min  review    Fractions (too early to count)
      Wed 2027-01-13  (5 of 50 min)
          5 min  review 1  Fractions (after 2 days)
      Wed 2027-01-20  (5 of 50 min)
          5 min  review 2  Fractions (after 7 days)
      Wed 2027-02-03  (5 of 50 min)
          5 min  review 3  Fractions (after 14 days)

      Kept as taught, but worth checking
        Mon 2027-01-11 reviews Fractions again on the same day, so that review doesn't count

      Nothing moved.

      Everything fits.

      """
    expect saved_plan() == [
      "new Fractions 30, review Fractions 5",
      "review Fractions 5",
      "review Fractions 5",
      "review Fractions 5",
    ]
  })
}

test "a review counts once a day, however many lines or lessons repeat it" with scenarios {
  term = """
    gaps 2, 7 days
    topic Ratio | 30 min
    lesson 2027-01-11 | 50 min | taught
      new Ratio | 30 min
    lesson 2027-01-20 | 50 min | taught
      review Ratio | 5 min
      review Ratio | 5 min
    lesson 2027-01-20 | 30 min | taught
      review Ratio | 5 min
    lesson 2027-01-27 | 50 min
    lesson 2027-02-01 | 50 min
    """
  with_term(term, () => {
    expect printed_plan() == """
      Mon 2027-01-11  (taught, 30 of 50 min)
         30 min  new       Ratio
      Wed 2027-01-20  (taught, 10 of 50 min)
          5 min  review 1  Ratio (after 9 days)
          5 min  review    Ratio (too early to count)
      Wed 2027-01-20 #2  (taught, 5 of 30 min)
          5 min  review    Ratio (too early to count)
      Wed 2027-01-27  (0 of 50 min)
      Mon 2027-02-01  (5 of 50 min)
          5 min  review 2  Ratio (after 12 days)

      Kept as taught, but worth checking
        Wed 2027-01-20 reviews Ratio again on the same day, so that review doesn't count
        Wed 2027-01-20 #2 reviews Ratio again on the same day, so that review doesn't count

      What moved
        Ratio
          reviews   was  not planned
                    now  Mon 2027-02-01

      Everything fits.

      """
    expect saved_plan()
      == ["new Ratio 30", "review Ratio 5, review Ratio 5", "review Ratio 5", "", "review Ratio 5"]
  })
}

test "a review that came too soon still counts, but gets a note" with scenarios {
  term = """
    gaps 2, 7 days
    topic Angles | 30 min
    lesson 2027-01-11 | 50 min | taught
      new Angles | 30 min
    lesson 2027-01-12 | 50 min | taught
      review Angles | 5 min
    lesson 2027-01-13 | 50 min
      review Angles | 5 min
    lesson 2027-01-19 | 50 min
    lesson 2027-01-20 | 50 min
      review Angles | 5 min
    """
  with_term(term, () => {
    expect printed_plan() == """
      Mon 2027-01-11  (taught, 30 of 50 min)
         30 min  new       Angles
      Tue 2027-01-12  (taught, 5 of 50 min)
          5 min  review 1  Angles (after 1 day)
      Wed 2027-01-13  (0 of 50 min)
      Tue 2027-01-19  (5 of 50 min)
          5 min  review 2  Angles (after 7 days)
      Wed 2027-01-20  (0 of 50 min)

      Kept as taught, but worth checking
        Tue 2027-01-12 reviews Angles after 1 day, though it needed a gap of 2 days

      What moved
        Angles
          reviews   was  Wed 2027-01-13, Wed 2027-01-20
                    now  Tue 2027-01-19

      Everything fits.

      """
    expect saved_plan() == ["new Angles 30", "review Angles 5", "", "review Angles 5", ""]
  })
}

test "a gap that didn't widen gets a note, unless the review was an extra one" with scenarios {
  term = """
    gaps 2, 7 days
    topic Area | 30 min
    lesson 2027-01-11 | 50 min | taught
      new Area | 30 min
    lesson 2027-01-20 | 50 min | taught
      review Area | 5 min
    lesson 2027-01-29 | 50 min | taught
      review Area | 5 min
    lesson 2027-02-01 | 50 min | taught
      review Area | 5 min
    """
  with_term(term, () => {
    expect printed_plan() == """
      Mon 2027-01-11  (taught, 30 of 50 min)
         30 min  new       Area
      Wed 2027-01-20  (taught, 5 of 50 min)
          5 min  review 1  Area (after 9 days)
      Fri 2027-01-29  (taught, 5 of 50 min)
          5 min  review 2  Area (after 9 days)
      Mon 2027-02-01  (taught, 5 of 50 min)
          5 min  review 3  Area (after 3 days)

      Kept as taught, but worth checking
        Fri 2027-01-29 reviews Area after 9 days, though it needed a gap of 10 days

      Nothing moved.

      Everything fits.

      """
    expect saved_plan() == ["new Area 30", "review Area 5", "review Area 5", "review Area 5"]
  })
}

test "an empty and an overfull lesson get notes, but teaching again only restarts the reviews"
    with scenarios {
  term = """
    gaps 2 days

    topic Fractions | 30 min

    lesson 2027-01-08 | 50 min | taught
    lesson 2027-01-11 | 25 min | taught
      new Fractions | 30 min
    lesson 2027-01-13 | 50 min | taught
      review Fractions | 5 min
    lesson 2027-01-15 | 50 min | taught
      new Fractions | 10 min
    lesson 2027-01-18 | 50 min

    """
  with_term(term, () => {
    expect printed_plan() == """
      Fri 2027-01-08  (taught, 0 of 50 min)
      Mon 2027-01-11  (taught, 30 of 25 min)
         30 min  new       Fractions
      Wed 2027-01-13  (taught, 5 of 50 min)
          5 min  review 1  Fractions (after 2 days)
      Fri 2027-01-15  (taught, 10 of 50 min)
         10 min  more      Fractions
      Mon 2027-01-18  (5 of 50 min)
          5 min  review 1  Fractions (after 3 days)

      Kept as taught, but worth checking
        Fri 2027-01-08 lists nothing, so no topic counts as taught in it
        Mon 2027-01-11 lists 30 min, but was 25 min long

      What moved
        Fractions
          reviews   was  not planned
                    now  Mon 2027-01-18

      Everything fits.

      """
    expect read_file("term.txt") == term + "  review Fractions | 5 min\n"
  })
}

test "notes follow the order of the lessons and their lines, one for each review" with scenarios {
  term = """
    gaps 2
    topic A | 10
    topic B | 10 | after C
    topic C | 10
    lesson 2027-01-12 | 30 | taught
      review A | 5
      new B | 5
      review B | 5
      review A | 5
    lesson 2027-01-11 | 30 | taught
      new A | 10
      review A | 5
    """
  with_term(term, () => {
    expect printed_after_lessons().starts_with("""
      Kept as taught, but worth checking
        Mon 2027-01-11 reviews A again on the same day, so that review doesn't count
        Tue 2027-01-12 reviews A after 1 day, though it needed a gap of 2 days
        Tue 2027-01-12 teaches B before C was finished
        Tue 2027-01-12 reviews B before it was finished, so that review doesn't count
        Tue 2027-01-12 reviews A again on the same day, so that review doesn't count

      Nothing moved.
      """)
  })
}
