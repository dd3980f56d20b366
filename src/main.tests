// Runs the real main on a simulated machine, to test saving the file, refusing it and the exit
// codes. Every other subject has a file in scenes/.
import file_details
import system { FakeDisk }
import server/scenarios {
  CommandResult, check_all_or_nothing, check_concurrent, read_file, run_command, write_file,
}
import ./scenes/helpers { expect_refused, small_term, with_term }

test "a mistake in the file exits with 1, and a missing file with 2" with scenarios {
  with_term("\ntopic | 5\n", () => {
    expect_refused("term.txt:2: the topic has no name")
    expect run_command("x")
      == CommandResult { exit_code: 2, stderr: "sequencer: \"x\": no such file or folder\n" }
  })
}

test "saves the plan in the file, unless it's a dry run" with scenarios {
  with_term(small_term, () => {
    preview = run_command("term.txt --dry-run")
    expect read_file("term.txt") == small_term
    expect run_command("term.txt") == preview
    expect read_file("term.txt") == small_term + "  new A | 30 min\n"
  })
}

test "a file that's refused is left as it is" with scenarios {
  with_term(small_term + "oops", () => {
    expect_refused("term.txt:3: a line can't begin with \"oops\"")
    write_file("term.txt", [0xff, 0xfe])
    expect_refused("term.txt: save it as UTF-8 text")
  })
}

test "only a user such as root can replace a read-only file"
    with Fs, Disk, FileInfo, FileControl = FakeDisk.new() {
  io.save("term.txt", small_term)
  file_details.chmod("term.txt", 0o444)
  expect replan("term.txt", is_dry_run: false) fails io.Error { reason: :denied, .. }
  expect io.read_text("term.txt") == small_term

  Fs.ignores_modes = true
  _ = replan("term.txt", is_dry_run: false)
  expect io.read_text("term.txt") == small_term + "  new A | 30 min\n"
}

test "whatever fails, the file is the old one or the new one" with scenarios {
  with_term(small_term, () => check_all_or_nothing("term.txt"))
}

test "two runs at once act as if one ran after the other" with scenarios {
  with_term(small_term, () => check_concurrent("term.txt", each("term.txt", "term.txt -n")))
}
