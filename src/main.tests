// These tests run the real main on a simulated machine.
import server/scenarios { CommandResult, run_command }

fn with_term(text: Str, scene: fn()) {
  scenarios.run(main, autostart: false, files: [("term.txt", text)], scene)
}

test "prints each lesson, and what doesn't fit" with scenarios {
  term = """
    gaps 1, 2, 5 days
    topic Angles | 60 min
    topic Circles | 90 min
    topic Spheres | 10 min | after Circles
    lesson 2027-01-08 | 50 min | canceled
    lesson 2027-01-11 | 50 min | taught
      new Angles | 50 min
    lesson 2027-01-11 | 30 min
    lesson 2027-01-13 | 30 min
    """
  with_term(term, () => {
    expect run_command("term.txt").stdout == """
      Fri 2027-01-08  (canceled)
      Mon 2027-01-11  (taught, 50 of 50 min)
         50 min  new       Angles (to be continued)
      Mon 2027-01-11 #2  (10 of 30 min)
         10 min  more      Angles
      Wed 2027-01-13  (5 of 30 min)
          5 min  review 1  Angles (after 2 days)

      Doesn't fit
        Angles, reviews 2 to 3: needs a gap of 3 days from Wed 2027-01-13 to keep widening, but no lesson is that late
        Circles: needs 90 min, but the term has 45 min left for it
        Spheres: has to come after Circles, which doesn't fit

      """
  })
}

test "a mistake in the file exits with 1, and a missing file with 2" with scenarios {
  with_term("\ntopic | 5\n", () => {
    expect run_command("term.txt")
      == CommandResult { exit_code: 1, stderr: "sequencer: term.txt:2: the topic has no name\n" }
    expect run_command("x")
      == CommandResult { exit_code: 2, stderr: "sequencer: \"x\": no such file or folder\n" }
  })
}
