// Plays whole terms, made from a seed. `revise` audits each plan, so every call here also tests the
// rules about time, prerequisites, spacing and what's left out.
import random { Rng }
import unicode
import ./random_terms {
  is_open_lesson, lines_of, live_through_a_lesson, play_term, printed_misfits, random_lessons,
  random_short_term, random_term, random_topics, recap_of, without_leeway,
}

// All of the file but the plan for lessons that haven't been taught.
fn teachers_lines(text: Str) -> List<Text> {
  var is_taught = false
  lines_of(text).filter(line => {
    if line.starts_with("lesson") { is_taught = line.ends_with("taught") }
    is_taught or not line.starts_with("  ")
  })
}

// Marks each remaining lesson taught in turn, just as it was planned.
fn expect_steady(planned: Str) {
  var lines = lines_of(planned)
  while lines.find_where(line => is_open_lesson(line)) is some(next) {
    lines[next].add(" | taught")
    marked = lines.join("\n") + "\n"
    expect revise(marked).file == marked
  }
}

fn expect_steady_all_term(seed: u64, make_term: fn(edit Rng) -> Text) {
  var rng = random.new(seed)
  for (given, run) in play_term(edit rng, make_term) {
    expect teachers_lines(run.file) == teachers_lines(given)
    expect revise(run.file).file == run.file
    expect_steady(run.file)
  }
}

test "all term, the record is kept, and a lesson that goes as planned moves nothing" (seed: u64) {
  set_time_limit(120s)
  expect_steady_all_term(seed, random_term)
}

test "an early review that goes as planned moves nothing, and brings no other" (seed: u64) {
  set_time_limit(120s)
  expect_steady_all_term(seed, random_short_term)
}

// Returns how many lines were added.
fn expect_only_more_reviews(before: Str, after: Str) -> Int {
  (was, now) = (blocks_of(before), blocks_of(after))
  expect now.map(block => block.head) == was.map(block => block.head)
  for at, block in was {
    expect now[at].under.first_items(block.under.size) == block.under
    expect now[at].under[block.under.size..].all(line => line.starts_with("  review"))
  }

  after.count("\n") - before.count("\n")
}

test "leeway only adds reviews to the saved file, and generated terms gain several" {
  set_time_limit(120s)
  var gains = List<Int>()
  for seed in 0..300 {
    var rng = random.new(u64(seed))
    file = random_short_term(edit rng)
    strict = revise(without_leeway(file)).file
    gains.push(expect_only_more_reviews(strict, without_leeway(revise(file).file)))
  }

  expect gains.count(gain => gain >= 2) >= 30
}

// A lesson's line as far as its date, which is the same for all the lessons on one day.
fn lesson_day(line: Str) -> Str { line.cut('|').0 }

// The position of a taught line, and a later one in that day's record where a recap could go.
data Recap { of: Size, at: Size }

fn possible_recaps(lines: [Text]) -> List<Recap> {
  var found = List<Recap>(), that_day = List<Size>(), day = "", is_taught = false
  for at, line in lines {
    if line.starts_with("lesson") {
      if lesson_day(line) != day { that_day.clear() }
      day = lesson_day(line)
      is_taught = line.ends_with("taught")
    } else if is_taught {
      that_day.push(at)
    }

    if is_taught { found.append(that_day.map(of => Recap { of, at: at + 1 })) }
  }

  found
}

test "a review on the day of its topic's last visit is kept, and changes no plan" (seed: u64) {
  set_time_limit(120s)
  var rng = random.new(seed)
  for (_, without) in play_term(edit rng, random_term) {
    lines = lines_of(without.file)
    recaps = possible_recaps(lines)
    recap = rng.choice(recaps) else continue

    var recapped = copy lines
    recapped.insert(recap.at, recap_of(lines[recap.of]))
    file = recapped.join("\n") + "\n"
    run = revise(file)
    expect run.file == file
    expect printed_misfits(run) == printed_misfits(without)
  }
}

// A line at the margin, and the lines under it.
data Block { head: Text, under: List<Text> = [] }

fn blocks_of(file: Str) -> List<Block> {
  var blocks = List<Block>()
  for line in file.lines() {
    if line.starts_with("  ") {
      blocks[blocks.size - 1].under.push(line)
    } else if not line.is_empty() {
      blocks.push(Block { head: line })
    }
  }

  blocks
}

// Topics keep their order, and so do tests, and lessons on one date, since those orders mean
// something.
fn Block.order_group(self) -> Str {
  if @head.starts_with("lesson") { lesson_day(@head) } else { @head.cut(' ').0 }
}

// The blocks' positions, mixed up but still in order within each group.
fn shuffled_positions(edit rng: Rng, blocks: [Block]) -> List<Size> {
  positions = List.filled_by(blocks.size, at => at)
  var groups = positions.group_by(at => blocks[at].order_group()).values(), mixed = List<Size>()
  while not groups.is_empty() {
    at = rng.below(groups.size)
    mixed.push(groups[at].remove(0))
    groups.retain(group => not group.is_empty())
  }

  mixed
}

fn respelled(edit rng: Rng, line: Str) -> Text {
  match rng.below(6) {
    0 => line.replace(" | ", "|").trim()
    1 => "\t{line.replace(" ", "  ")} "
    2 => line.replace("lesson", "Lesson").replace("new T", "NEW t").replace("canceled", "cancelled")
    else => line
  }
}

// The same term as a teacher might really keep it. The seed decides everything but the plan's own
// lines, so two files that differ only in their plans come out with the same layout. An indented
// comment goes above a lesson's lines if they're as in `given`, and otherwise below them.
fn untidy(seed: u64, file: Str, given: Str) -> Text {
  var rng = random.new(seed), lines = List<Text>()
  (blocks, given_blocks) = (blocks_of(file), blocks_of(given))
  fillers: List<Text> = ["", " \t", "# new T0 | 5", "# lesson 2027-12-01 | 50 | taught", "#é"]
  for at in shuffled_positions(edit rng, blocks) {
    block = blocks[at]
    for _ in 0..rng.below(3) { lines.push(fillers[rng.below(fillers.size)]) }
    lines.push(respelled(edit rng, block.head))
    notes: List<Text> = if rng.below(3) == 0 { ["  # review T0 | 5"] } else { [] }
    under = if block.head.ends_with("taught") {
      block.under.map(line => respelled(edit rng, line))
    } else {
      block.under
    }

    lines.append(if block == given_blocks[at] { notes + under } else { under + notes })
  }

  lines.push(if rng.below(2) == 0 { "" } else { "# No line ending" })
  mark = if rng.below(4) == 0 { "\u{feff}" } else { "" }
  mark + lines.join(if rng.below(2) == 0 { "\n" } else { "\r\n" })
}

test "an untidy file gets the same plan as a tidy one, and keeps every other byte" (seed: u64) {
  set_time_limit(120s)
  var rng = random.new(seed)
  for (file, tidy) in play_term(edit rng, random_term) {
    expect revise(untidy(seed, file, given: file))
      == Revision { file: untidy(seed, tidy.file, given: file), report: tidy.report }
  }
}

// Edits the plan under a lesson by hand. Some of these edits leave it the same plan.
fn tamper(edit rng: Rng, edit under: List<Text>) {
  if under.is_empty() { return }
  at = rng.below(under.size)
  match rng.below(12) {
    0 => _ = under.remove(at)
    1 => under.insert(at, "  new Removed | 5 min")
    2..=5 => under.swap(at, rng.below(under.size))
    6..=8 => under[at] = under[at].replace(" min", "0 min")
    else => under[at] = under[at].lower_ascii().replace(" | ", "|")
  }
}

// A planned term that's partly taught, with some plans edited and comments anywhere among them.
fn annotated_term(seed: u64) -> Text {
  var rng = random.new(seed), text = ""
  var lines = lines_of(revise(random_term(edit rng)).file)
  for _ in 0..rng.below(4) { live_through_a_lesson(edit rng, edit lines) }
  marked = lines.join("\n")
  var blocks = blocks_of(if rng.below(4) == 0 { marked } else { revise(marked).file })
  for edit block in blocks {
    if is_open_lesson(block.head) and rng.below(4) == 0 { tamper(edit rng, edit block.under) }
    for number in 0..rng.below(4) {
      block.under.insert(rng.below(block.under.size + 1), "  # Note {number}")
    }

    for line in [block.head] + block.under { text.add("{line}\n") }
  }

  text
}

fn is_comment(line: Str) -> Bool { line.starts_with("  #") }

// The lines under it, whatever their case and spacing.
fn Block.plain_lines(self) -> List<Text> {
  @under.map(line => if is_comment(line) { line } else { line.lower_ascii().replace(" ", "") })
}

fn Block.work(self) -> List<Text> { @plain_lines().filter(line => not is_comment(line)) }

test "comments stay in place if their lesson's plan is the same, or else go below it" (seed: u64) {
  file = annotated_term(seed)
  (was, now) = (blocks_of(file), blocks_of(revise(file).file))
  expect now.map(block => block.head) == was.map(block => block.head)
  for at, block in was {
    if now[at].work() == block.work() {
      expect now[at].plain_lines() == block.plain_lines()
    } else {
      expect now[at].plain_lines() == now[at].work() + block.under.filter(line => is_comment(line))
    }
  }
}

// Checks the summary against what happened to the file, and returns it.
fn checked_summary(seed: u64) -> Text {
  file = annotated_term(seed)
  run = revise(file)
  was = blocks_of(file).filter(block => block.head.starts_with("lesson"))
  now = blocks_of(run.file).filter(block => block.head.starts_with("lesson"))
  headings = run.report.lines().filter(line => line.contains("  ("))
  var changes = ""
  for at, block in was {
    if now[at].work() == block.work() { continue }
    changes.add("\n  {headings[at].cut_text("  (").0}: order or minutes changed")
  }

  sections = run.report.split_text("\n\n")
  summary = sections[sections.size - 2]
  if ["no earlier plan", "  was  ", "removed"].any(words => summary.contains(words)) {
    expect not summary.contains("order or minutes")
  } else if changes.is_empty() {
    expect summary == "Nothing moved."
    expect now.map(block => block.plain_lines()) == was.map(block => block.plain_lines())
  } else {
    expect summary == "What moved" + changes
  }

  summary
}

test "the summary is Nothing moved only if all work and comments are as they were" (seed: u64) {
  _ = checked_summary(seed)
}

test "generated edits reach every kind of summary" {
  summaries = List.filled_by(300, seed => checked_summary(u64(seed)))
  for words in ["no earlier plan", "  was  ", "removed", "Nothing moved", "#2: order or minutes"] {
    expect summaries.any(summary => summary.contains(words))
  }
}

fn refused_line(file: Str) -> Int? {
  _ = revise(file) catch e { return e.line_number }
  none
}

// Any text on one line, mixed with pieces of a lesson's own. It may be empty.
fn random_remark(edit rng: Rng, text: Str) -> Text {
  pieces: List<Text> = [
    unicode.words(text).join(" "),
    "snow:",
    " ",
    "#",
    "|",
    "lesson",
    "LESSON ",
    "2027-12-01",
  ]
  List.filled_by(rng.below(6), _ => pieces[rng.below(pieces.size)]).join("")
}

test "no lesson takes over the lines of one that's commented out, however that's done" (
  seed: u64,
  text: Text,
) {
  var rng = random.new(seed)
  var lines = lines_of(revise(random_term(edit rng)).file)
  for _ in 0..rng.below(10) { live_through_a_lesson(edit rng, edit lines) }
  marks: List<Text> = ["#", "# ", "  # ", "\t#", "    ## ", "\u{a0}# # "]
  for at in 1..lines.size {
    if not (lines[at - 1].starts_with("lesson") and lines[at].starts_with("  ")) { continue }
    var edited = copy lines
    for remark in ["", random_remark(edit rng, text)] {
      edited[at - 1] = marks[rng.below(marks.size)] + remark + respelled(edit rng, lines[at - 1])
      expect refused_line(edited.join("\n")) == at + 1
    }
  }
}

// These are all the others that Unicode says must break a line, so an editor may show them so.
test "no line is passed over because of the break before it" (seed: u64) {
  var rng = random.new(seed)
  lines = lines_of(revise(random_term(edit rng)).file).filter(line => not line.is_empty())
  at = rng.below(lines.size)
  before = each("# A note", "  # A note", "topic Extra")
  odd_break = each("\r", "\u{b}", "\u{c}", "\u{85}", "\u{2028}", "\u{2029}")
  var edited = copy lines
  edited[at] = before + odd_break + lines[at]
  expect refused_line(edited.join("\n")) == at + 1

  // At either end of a line, it hides nothing.
  edited[at] = odd_break + lines[at] + odd_break
  expect revise(edited.join("\n")).report == revise(lines.join("\n")).report
}

// A planner that left everything out would pass the audit.
test "everything fits in a term that has ample time" (seed: u64) {
  var rng = random.new(seed)
  term = random_topics(edit rng) + random_lessons(edit rng, 150, 40, 1)
  expect revise(term).report.ends_with("Everything fits.\n")
}

test "a damaged file is planned or refused, but never crashes the run" (
  seed: u64,
  position: u16,
  new_byte: u8?,
) {
  var rng = random.new(seed)
  var lines = lines_of(revise(random_term(edit rng)).file)
  live_through_a_lesson(edit rng, edit lines)
  var contents = copy lines.join("\n").bytes
  at = Int(position) % contents.size
  if new_byte is some(byte) { contents[at] = byte } else { contents.truncate(at) }
  _ = revise(contents) catch _ { return }
}

test "dates and numbers at the ends of their ranges" {
  term = """
    gaps 1, 1000000
    review-length 1000000
    shortest-part 1000000
    topic A | 1000000
    lesson 0000-01-01 | 1000000
    lesson 9999-12-31 | 1000000
    """
  expect revise(term).report.ends_with(
    "A, review 2: needs a gap of 3,652,425 days from Fri 9999-12-31 to keep widening, "
      + "but no lesson is that late\n"
  )
}
