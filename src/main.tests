// Runs the real main on a simulated machine, to test saving the file, refusing it and the exit
// codes. Every other subject has a file in scenes/.
import file_details
import system { FakeDisk }
import server/scenarios {
  CommandResult, check_all_or_nothing, check_concurrent, read_file, run_command, write_file,
}
import ./scenes/helpers { expect_refused, printed_plan, saved_plan, small_term, with_term }

test "a mistake in the file exits with 1, and a missing file with 2" with scenarios {
  with_term("\ntopic | 5\n", () => {
    expect_refused("term.txt:2: the topic has no name")
    expect run_command("x")
      == CommandResult { exit_code: 2, stderr: "sequencer: \"x\": no such file or folder\n" }
  })
}

test "a file that's missing isn't made" with scenarios {
  with_term("topic Fractions | 30 min\n", () => {
    stderr = "sequencer: \"spring.txt\": no such file or folder\n"
    expect run_command("spring.txt") == CommandResult { exit_code: 2, stderr }
    expect read_file("spring.txt") is none
  })
}

test "saves the plan in the file, unless it's a dry run" with scenarios {
  with_term(small_term, () => {
    preview = run_command("term.txt --dry-run")
    expect read_file("term.txt") == small_term
    expect run_command("term.txt") == preview
    expect read_file("term.txt") == small_term + "  new A | 30 min\n"
  })
}

test "a dry run prints the very plan that a real run then saves" with scenarios {
  term = """
    gaps 2 days

    topic Decimals | 30 min | after Fractions
    topic Fractions | 55 min

    lesson 2027-01-11 | 50 min
    lesson 2027-01-13 | 50 min
    lesson 2027-01-15 | 50 min

    """
  report = """
    Mon 2027-01-11  (45 of 50 min)
       45 min  new       Fractions (to be continued)
    Wed 2027-01-13  (40 of 50 min)
       10 min  more      Fractions
       30 min  new       Decimals
    Fri 2027-01-15  (10 of 50 min)
        5 min  review 1  Fractions (after 2 days)
        5 min  review 1  Decimals (after 2 days)

    There was no earlier plan to compare with.

    Everything fits.

    """
  with_term(term, () => {
    expect run_command("term.txt --dry-run") == CommandResult { exit_code: 0, stdout: report }
    expect read_file("term.txt") == term
    expect printed_plan() == report
    expect saved_plan() == [
      "new Fractions 45",
      "new Fractions 10, new Decimals 30",
      "review Fractions 5, review Decimals 5",
    ]
  })
}

test "a file that's refused is left as it is" with scenarios {
  with_term(small_term + "oops", () => {
    expect_refused("term.txt:3: a line can't begin with \"oops\"")
    write_file("term.txt", [0xff, 0xfe])
    expect_refused("term.txt: save it as UTF-8 text")
  })
}

test "only a user such as root can replace a read-only file"
    with Fs, Disk, FileInfo, FileControl = FakeDisk.new() {
  io.save("term.txt", small_term)
  file_details.chmod("term.txt", 0o444)
  expect replan("term.txt", is_dry_run: false) fails io.Error { reason: :denied, .. }
  expect io.read_text("term.txt") == small_term

  Fs.ignores_modes = true
  _ = replan("term.txt", is_dry_run: false)
  expect io.read_text("term.txt") == small_term + "  new A | 30 min\n"
}

test "whatever fails, the file is the old one or the new one" with scenarios {
  with_term(small_term, () => check_all_or_nothing("term.txt"))
}

test "two runs at once act as if one ran after the other" with scenarios {
  with_term(small_term, () => check_concurrent("term.txt", each("term.txt", "term.txt -n")))
}
