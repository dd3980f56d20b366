// These tests run the real main on a simulated machine.
import file_details
import system { FakeDisk }
import server/scenarios {
  CommandResult, check_all_or_nothing, check_concurrent, read_file, run_command, write_file,
}
import ./scenes/helpers { expect_refused, printed_plan, small_term, with_term }

test "a mistake in the file exits with 1, and a missing file with 2" with scenarios {
  with_term("\ntopic | 5\n", () => {
    expect_refused("term.txt:2: the topic has no name")
    expect run_command("x")
      == CommandResult { exit_code: 2, stderr: "sequencer: \"x\": no such file or folder\n" }
  })
}

test "saves the plan in the file, unless it's a dry run" with scenarios {
  with_term(small_term, () => {
    preview = run_command("term.txt --dry-run")
    expect read_file("term.txt") == small_term
    expect run_command("term.txt") == preview
    expect read_file("term.txt") == small_term + "  new A | 30 min\n"
  })
}

test "a file that's refused is left as it is" with scenarios {
  with_term(small_term + "oops", () => {
    expect_refused("term.txt:3: a line can't begin with \"oops\"")
    write_file("term.txt", [0xff, 0xfe])
    expect_refused("term.txt: save it as UTF-8 text")
  })
}

test "only a user such as root can replace a read-only file"
    with Fs, Disk, FileInfo, FileControl = FakeDisk.new() {
  io.save("term.txt", small_term)
  file_details.chmod("term.txt", 0o444)
  expect replan("term.txt", is_dry_run: false) fails io.Error { reason: :denied, .. }
  expect io.read_text("term.txt") == small_term

  Fs.ignores_modes = true
  _ = replan("term.txt", is_dry_run: false)
  expect io.read_text("term.txt") == small_term + "  new A | 30 min\n"
}

test "whatever fails, the file is the old one or the new one" with scenarios {
  with_term(small_term, () => check_all_or_nothing("term.txt"))
}

test "two runs at once act as if one ran after the other" with scenarios {
  with_term(small_term, () => check_concurrent("term.txt", each("term.txt", "term.txt -n")))
}

test "the lines of a lesson that's commented out with a remark are refused" with scenarios {
  term = """
    gaps 2 days

    topic Fractions | 30 min
    topic Angles | 20 min

    lesson 2027-01-11 | 50 min | taught
      new Fractions | 30 min
      # snow: lesson 2027-01-12 | 20 min
      new Angles | 20 min
    lesson 2027-01-14 | 50 min
      review Fractions | 5 min
      review Angles | 5 min

    """
  with_term(
    term,
    () => expect_refused("term.txt:9: a \"new\" line has to be right under its lesson"),
  )
}

test "a comment may mention a lesson, or hide one that has no lines" with scenarios {
  term = """
    gaps 2 days

    topic Fractions | 30 min
    topic Angles | 20 min

    lesson 2027-01-11 | 50 min | taught
      new Fractions | 30 min
      # lesson 2027-01-14 needs rulers
      # good lesson | keep the slides
      new Angles | 20 min
      # snow: lesson 2027-01-12 | 20 min
    lesson 2027-01-14 | 50 min
      review Fractions | 5 min
      review Angles | 5 min

    """
  with_term(term, () => {
    expect printed_plan() == """
      Mon 2027-01-11  (taught, 50 of 50 min)
         30 min  new       Fractions
         20 min  new       Angles
      Thu 2027-01-14  (10 of 50 min)
          5 min  review 1  Fractions (after 3 days)
          5 min  review 1  Angles (after 3 days)

      Nothing moved.

      Everything fits.

      """
    expect read_file("term.txt") == term
  })
}

test "comments keep their places in a lesson whose plan is the same" with scenarios {
  term = """
    gaps 2 days

    topic Fractions | 30 min
    topic Angles | 20 min

    lesson 2027-01-11 | 50 min
      # bring rulers
      new Fractions | 30 min
      # the one above is hard
      new Angles | 20 min
      # collect homework
    lesson 2027-01-14 | 50 min
      review Fractions | 5 min
      review Angles | 5 min

    """
  with_term(term, () => {
    expect printed_plan() == """
      Mon 2027-01-11  (50 of 50 min)
         30 min  new       Fractions
         20 min  new       Angles
      Thu 2027-01-14  (10 of 50 min)
          5 min  review 1  Fractions (after 3 days)
          5 min  review 1  Angles (after 3 days)

      Nothing moved.

      Everything fits.

      """
    expect read_file("term.txt") == term
  })
}

test "Turkish names match in another case" with scenarios {
  term = """
    gaps 2 days

    topic Renk | 10 min | after IŞIK | after iklim
    topic Işık | 20 min
    topic İklim | 20 min

    test Sınav | 2027-01-15 | 30 min | covers İKLİM

    lesson 2027-01-11 | 20 min | taught
      new ışık | 20 min
    lesson 2027-01-13 | 50 min
      review Işık | 5 min
      new İklim | 20 min
      new Renk | 10 min
    lesson 2027-01-15 | 50 min
      sit SINAV | 30 min
      review İklim | 5 min
      review Renk | 5 min

    """
  with_term(term, () => {
    expect printed_plan() == """
      Mon 2027-01-11  (taught, 20 of 20 min)
         20 min  new       Işık
      Wed 2027-01-13  (35 of 50 min)
          5 min  review 1  Işık (after 2 days)
         20 min  new       İklim
         10 min  new       Renk
      Fri 2027-01-15  (40 of 50 min)
         30 min  test      Sınav
          5 min  review 1  İklim (after 2 days)
          5 min  review 1  Renk (after 2 days)

      Nothing moved.

      Everything fits.

      """
    expect read_file("term.txt") == term.replace("sit SINAV", "sit Sınav")
  })
}

test "a Turkish topic that's listed again in capitals is refused" with scenarios {
  term = """
    topic Işık | 20 min
    topic IŞIK | 20 min

    lesson 2027-01-11 | 50 min

    """
  with_term(term, () => expect_refused("term.txt:2: there's already a topic \"IŞIK\""))
}
