// These tests run the real main on a simulated machine.
import file_details
import system { FakeDisk }
import server/scenarios {
  CommandResult, check_all_or_nothing, check_concurrent, read_file, run_command, write_file,
}
import ./scenes/helpers {
  edit_term, expect_refused, printed_after_lessons, printed_plan, saved_plan, small_term, with_term,
}

test "prints each lesson, and what doesn't fit" with scenarios {
  term = """
    gaps 1, 2, 5 days
    topic Angles | 60 min
    topic Circles | 90 min
    topic Spheres | 10 min | after Circles
    lesson 2027-01-08 | 50 min | canceled
    lesson 2027-01-11 | 50 min | taught
      new Angles | 50 min
    lesson 2027-01-11 | 30 min
    lesson 2027-01-13 | 30 min
    """
  with_term(term, () => {
    expect run_command("term.txt").stdout == """
      Fri 2027-01-08  (canceled)
      Mon 2027-01-11  (taught, 50 of 50 min)
         50 min  new       Angles (to be continued)
      Mon 2027-01-11 #2  (10 of 30 min)
         10 min  more      Angles
      Wed 2027-01-13  (5 of 30 min)
          5 min  review 1  Angles (after 2 days)

      What moved
        Angles
          teaching  was  not planned
                    now  Mon 2027-01-11 #2 (10 min)
          reviews   was  not planned
                    now  Wed 2027-01-13

      Doesn't fit
        Angles, reviews 2 to 3: needs a gap of 3 days from Wed 2027-01-13 to keep widening, but no lesson is that late
        Circles: needs 90 min, but the term has 45 min left for it after Angles
        Spheres: has to come after Circles, which doesn't fit

      """
  })
}

test "a mistake in the file exits with 1, and a missing file with 2" with scenarios {
  with_term("\ntopic | 5\n", () => {
    expect_refused("term.txt:2: the topic has no name")
    expect run_command("x")
      == CommandResult { exit_code: 2, stderr: "sequencer: \"x\": no such file or folder\n" }
  })
}

test "saves the plan in the file, unless it's a dry run" with scenarios {
  with_term(small_term, () => {
    preview = run_command("term.txt --dry-run")
    expect read_file("term.txt") == small_term
    expect run_command("term.txt") == preview
    expect read_file("term.txt") == small_term + "  new A | 30 min\n"
  })
}

test "a file that's refused is left as it is" with scenarios {
  with_term(small_term + "oops", () => {
    expect_refused("term.txt:3: a line can't begin with \"oops\"")
    write_file("term.txt", [0xff, 0xfe])
    expect_refused("term.txt: save it as UTF-8 text")
  })
}

test "only a user such as root can replace a read-only file"
    with Fs, Disk, FileInfo, FileControl = FakeDisk.new() {
  io.save("term.txt", small_term)
  file_details.chmod("term.txt", 0o444)
  expect replan("term.txt", is_dry_run: false) fails io.Error { reason: :denied, .. }
  expect io.read_text("term.txt") == small_term

  Fs.ignores_modes = true
  _ = replan("term.txt", is_dry_run: false)
  expect io.read_text("term.txt") == small_term + "  new A | 30 min\n"
}

test "whatever fails, the file is the old one or the new one" with scenarios {
  with_term(small_term, () => check_all_or_nothing("term.txt"))
}

test "two runs at once act as if one ran after the other" with scenarios {
  with_term(small_term, () => check_concurrent("term.txt", each("term.txt", "term.txt -n")))
}

test "tells what moved since the last run" with scenarios {
  term = """
    gaps 2
    topic Angles | 50
    topic Circles | 45 | after Angles
    lesson 2027-01-11 | 50
    lesson 2027-01-13 | 50
    lesson 2027-01-15 | 50
    """
  with_term(term, () => {
    expect printed_after_lessons()
      == "There was no earlier plan to compare with.\n\nEverything fits.\n"
    edit_term("2027-01-11 | 50", "2027-01-11 | 50 | taught")
    expect printed_after_lessons() == "Nothing moved.\n\nEverything fits.\n"

    edit_term("2027-01-13 | 50", "2027-01-13 | 50 | canceled")
    expect printed_after_lessons() == """
      What moved
        Angles
          reviews   was  Wed 2027-01-13
                    now  Fri 2027-01-15
        Circles
          teaching  was  Wed 2027-01-13 (45 min)
                    now  Fri 2027-01-15 (45 min)
          reviews   was  Fri 2027-01-15
                    now  not planned

      Doesn't fit
        Circles, review 1: needs a gap of 2 days from Fri 2027-01-15, but no lesson is that late

      """

    edit_term("topic Circles | 45 | after Angles", "")
    expect printed_after_lessons()
      == "What moved\n  Circles\n    removed, as it's no longer a topic\n\nEverything fits.\n"
  })
}

test "says when the time that's left is too broken up, or too full for a review" with scenarios {
  term = """
    gaps 1
    review-length 10
    topic A | 30
    topic B | 12
    lesson 2027-01-11 | 39
    lesson 2027-01-12 | 9
    """
  with_term(term, () => {
    expect printed_after_lessons().ends_with("""
      Doesn't fit
        A, review 1: needs a gap of 1 day from Mon 2027-01-11, but no lesson that late has 10 min free
        B: needs 12 min, but the 18 min left for it after A can't be used without a part shorter than 10 min

      """)
  })
}

test "a topic that lacks time is told which one it comes after" with scenarios {
  term = """
    gaps 2 days
    shortest-part 40 min
    topic Algebra | 100 min
    topic Fractions | 50 min
    topic Ratio | 30 min
    topic Angles | 20 min
    lesson 2027-01-11 | 35 min
    lesson 2027-01-13 | 50 min
    """
  with_term(term, () => {
    expect printed_plan() == """
      Mon 2027-01-11  (0 of 35 min)
      Wed 2027-01-13  (50 of 50 min)
         50 min  new       Fractions

      There was no earlier plan to compare with.

      Doesn't fit
        Algebra: needs 100 min, but the term has 85 min left for it
        Fractions, review 1: needs a gap of 2 days from Wed 2027-01-13, but no lesson is that late
        Ratio: needs 30 min, but the term has 0 min left for it after Fractions
        Angles: needs 20 min, but the term has 0 min left for it after Fractions

      """
    expect saved_plan() == ["", "new Fractions 50"]
  })
}

test "a topic whose time is too broken up is told which one it comes after" with scenarios {
  term = """
    gaps 2 days
    topic Angles | 20 min
    topic Area | 22 min
    topic Volume | 12 min
    lesson 2027-01-11 | 50 min
    lesson 2027-01-13 | 18 min
    """
  with_term(term, () => {
    expect printed_plan() == """
      Mon 2027-01-11  (42 of 50 min)
         20 min  new       Angles
         22 min  new       Area
      Wed 2027-01-13  (10 of 18 min)
          5 min  review 1  Angles (after 2 days)
          5 min  review 1  Area (after 2 days)

      There was no earlier plan to compare with.

      Doesn't fit
        Volume: needs 12 min, but the 16 min left for it after Area can't be used without a part shorter than 10 min

      """
    expect saved_plan() == ["new Angles 20, new Area 22", "review Angles 5, review Area 5"]
  })
}

test "a gap may be given as 1 day" with scenarios {
  term = """
    gaps 1 day
    topic Angles | 30 min
    lesson 2027-01-11 | 50 min
    lesson 2027-01-12 | 50 min
    """
  with_term(term, () => {
    expect printed_plan() == """
      Mon 2027-01-11  (30 of 50 min)
         30 min  new       Angles
      Tue 2027-01-12  (5 of 50 min)
          5 min  review 1  Angles (after 1 day)

      There was no earlier plan to compare with.

      Everything fits.

      """
    expect saved_plan() == ["new Angles 30", "review Angles 5"]
  })
}

test "a test that's removed leaves the plan, as a removed topic does" with scenarios {
  with_term("lesson 2027-01-11 | 50\n  sit Quiz | 20 min\n  new A | 30 min\n", () => {
    expect printed_after_lessons() == """
      What moved
        Quiz
          removed, as it's no longer a test
        A
          removed, as it's no longer a topic

      Everything fits.

      """
    expect read_file("term.txt") == "lesson 2027-01-11 | 50\n"
  })
}

test "tests that moved are listed first, in order of date, and one that lost its lesson is named"
    with scenarios {
  term = """
    gaps 1
    topic A | 10
    test Late | 2027-01-12 | 30
    test Early | 2027-01-11 | 30
    lesson 2027-01-11 | 50
    lesson 2027-01-12 | 50
    """
  with_term(term, () => {
    expect printed_after_lessons().ends_with("Everything fits.\n")
    edit_term("2027-01-11 | 50", "2027-01-11 | 50 | canceled")
    expect printed_after_lessons() == """
      What moved
        Early
          test      was  Mon 2027-01-11
                    now  Tue 2027-01-12
        Late
          test      was  Tue 2027-01-12
                    now  not planned
        A
          teaching  was  Mon 2027-01-11 (10 min)
                    now  Tue 2027-01-12 (10 min)
          reviews   was  Tue 2027-01-12
                    now  not planned

      Doesn't fit
        Late: needs 30 min, but no lesson on or after Tue 2027-01-12 has room
        A, review 1: needs a gap of 1 day from Tue 2027-01-12, but no lesson is that late

      """
  })
}

test "the lines of a lesson that's commented out with a remark are refused" with scenarios {
  term = """
    gaps 2 days

    topic Fractions | 30 min
    topic Angles | 20 min

    lesson 2027-01-11 | 50 min | taught
      new Fractions | 30 min
      # snow: lesson 2027-01-12 | 20 min
      new Angles | 20 min
    lesson 2027-01-14 | 50 min
      review Fractions | 5 min
      review Angles | 5 min

    """
  with_term(
    term,
    () => expect_refused("term.txt:9: a \"new\" line has to be right under its lesson"),
  )
}

test "a comment may mention a lesson, or hide one that has no lines" with scenarios {
  term = """
    gaps 2 days

    topic Fractions | 30 min
    topic Angles | 20 min

    lesson 2027-01-11 | 50 min | taught
      new Fractions | 30 min
      # lesson 2027-01-14 needs rulers
      # good lesson | keep the slides
      new Angles | 20 min
      # snow: lesson 2027-01-12 | 20 min
    lesson 2027-01-14 | 50 min
      review Fractions | 5 min
      review Angles | 5 min

    """
  with_term(term, () => {
    expect printed_plan() == """
      Mon 2027-01-11  (taught, 50 of 50 min)
         30 min  new       Fractions
         20 min  new       Angles
      Thu 2027-01-14  (10 of 50 min)
          5 min  review 1  Fractions (after 3 days)
          5 min  review 1  Angles (after 3 days)

      Nothing moved.

      Everything fits.

      """
    expect read_file("term.txt") == term
  })
}

test "comments keep their places in a lesson whose plan is the same" with scenarios {
  term = """
    gaps 2 days

    topic Fractions | 30 min
    topic Angles | 20 min

    lesson 2027-01-11 | 50 min
      # bring rulers
      new Fractions | 30 min
      # the one above is hard
      new Angles | 20 min
      # collect homework
    lesson 2027-01-14 | 50 min
      review Fractions | 5 min
      review Angles | 5 min

    """
  with_term(term, () => {
    expect printed_plan() == """
      Mon 2027-01-11  (50 of 50 min)
         30 min  new       Fractions
         20 min  new       Angles
      Thu 2027-01-14  (10 of 50 min)
          5 min  review 1  Fractions (after 3 days)
          5 min  review 1  Angles (after 3 days)

      Nothing moved.

      Everything fits.

      """
    expect read_file("term.txt") == term
  })
}

test "lessons whose order or minutes changed are listed, if nothing else moved" with scenarios {
  term = """
    gaps 2 days
    review-length 10 min

    topic Angles | 20 min
    topic Fractions | 30 min
    topic Ratio | 50 min

    test Quiz | 2027-01-15 | 25 min

    lesson 2027-01-11 | 50 min
      new Fractions | 30 min
      new Angles | 20 min
    lesson 2027-01-12 | 50 min
      new RATIO | 50 min
    lesson 2027-01-13 | 50 min
      review Fractions | 5 min
      review Angles | 5 min
    lesson 2027-01-14 | 50 min
      review Ratio | 5 min
    lesson 2027-01-15 | 50 min
      sit Quiz | 20 min

    """
  with_term(term, () => {
    expect printed_plan() == """
      Mon 2027-01-11  (50 of 50 min)
         20 min  new       Angles
         30 min  new       Fractions
      Tue 2027-01-12  (50 of 50 min)
         50 min  new       Ratio
      Wed 2027-01-13  (20 of 50 min)
         10 min  review 1  Angles (after 2 days)
         10 min  review 1  Fractions (after 2 days)
      Thu 2027-01-14  (10 of 50 min)
         10 min  review 1  Ratio (after 2 days)
      Fri 2027-01-15  (25 of 50 min)
         25 min  test      Quiz

      What moved
        Mon 2027-01-11: order or minutes changed
        Wed 2027-01-13: order or minutes changed
        Thu 2027-01-14: order or minutes changed
        Fri 2027-01-15: order or minutes changed

      Everything fits.

      """
    expect saved_plan() == [
      "new Angles 20, new Fractions 30",
      "new Ratio 50",
      "review Angles 10, review Fractions 10",
      "review Ratio 10",
      "sit Quiz 25",
    ]
  })
}

test "Turkish names match in another case" with scenarios {
  term = """
    gaps 2 days

    topic Renk | 10 min | after IŞIK | after iklim
    topic Işık | 20 min
    topic İklim | 20 min

    test Sınav | 2027-01-15 | 30 min | covers İKLİM

    lesson 2027-01-11 | 20 min | taught
      new ışık | 20 min
    lesson 2027-01-13 | 50 min
      review Işık | 5 min
      new İklim | 20 min
      new Renk | 10 min
    lesson 2027-01-15 | 50 min
      sit SINAV | 30 min
      review İklim | 5 min
      review Renk | 5 min

    """
  with_term(term, () => {
    expect printed_plan() == """
      Mon 2027-01-11  (taught, 20 of 20 min)
         20 min  new       Işık
      Wed 2027-01-13  (35 of 50 min)
          5 min  review 1  Işık (after 2 days)
         20 min  new       İklim
         10 min  new       Renk
      Fri 2027-01-15  (40 of 50 min)
         30 min  test      Sınav
          5 min  review 1  İklim (after 2 days)
          5 min  review 1  Renk (after 2 days)

      Nothing moved.

      Everything fits.

      """
    expect read_file("term.txt") == term.replace("sit SINAV", "sit Sınav")
  })
}

test "a Turkish topic that's listed again in capitals is refused" with scenarios {
  term = """
    topic Işık | 20 min
    topic IŞIK | 20 min

    lesson 2027-01-11 | 50 min

    """
  with_term(term, () => expect_refused("term.txt:2: there's already a topic \"IŞIK\""))
}

test "a repeated lesson line is a second lesson, so a canceled copy cancels nothing"
    with scenarios {
  with_term(small_term + "lesson 2027-01-11 | 50 | canceled\n", () => {
    expect printed_plan().contains("Mon 2027-01-11 #2  (canceled)\n")
    expect saved_plan() == ["new A 30", ""]
  })
}
