// Plays whole terms, made from a seed. `revise` audits each plan, so every call here also tests the
// rules about time, prerequisites, spacing and what's left out.
import random { Rng }
import time { Date }

fn random_topics(edit rng: Rng) -> Text {
  var text = "review-length {1 + rng.below(20)}\nshortest-part {1 + rng.below(20)}\ngaps"
  var gap = 0
  for _ in 0..1 + rng.below(4) {
    gap += 1 + rng.below(4)
    text.add(" {gap}")
  }

  // Prerequisites have lower numbers, so there's no circle, but they may be listed later.
  var topics = List<Text>()
  for number in 0..rng.below(9) {
    var topic = "topic T{number} | {1 + rng.below(90)}"
    for earlier in 0..number {
      if rng.below(5) == 0 { topic.add(" | after T{earlier}") }
    }

    topics.push(topic)
  }

  rng.shuffle(edit topics)
  "{text}\n{topics.join("\n")}\n"
}

// Some lessons share a day, and some follow a holiday.
fn random_lessons(edit rng: Rng, count: Size, least_minutes: Size, least_days: Size) -> Text {
  var text = "", date = Date.of(2027, 12, 1) else panic("that's a date")
  for _ in 0..count {
    days = least_days + if rng.below(10) == 0 { 14 } else { rng.below(4) }
    date = date.plus_days(days) else panic("that's a date")
    text.add("lesson {date} | {least_minutes + rng.below(60)}\n")
  }

  text
}

fn random_term(edit rng: Rng) -> Text {
  count = rng.below(20)
  random_topics(edit rng) + random_lessons(edit rng, count, 1, 0)
}

fn lines_of(text: Str) -> List<Text> { text.lines().map(line => copy line) }

fn is_open_lesson(line: Str) -> Bool { line.starts_with("lesson") and line.count("|") == 1 }

// All of the file but the plan for lessons that haven't been taught.
fn teachers_lines(text: Str) -> List<Text> {
  var is_taught = false
  lines_of(text).filter(line => {
    if line.starts_with("lesson") { is_taught = line.ends_with("taught") }
    is_taught or not line.starts_with("  ")
  })
}

// Marks the next lesson or cancels a later one, and sometimes records that it went differently.
fn live_through_a_lesson(edit rng: Rng, edit lines: List<Text>) {
  next = lines.find_where(line => is_open_lesson(line)) else return
  if rng.below(4) == 0 {
    at = next + rng.below(lines.size - next)
    lines[if is_open_lesson(lines[at]) { at } else { next }].add(" | canceled")
    return
  }

  lines[next].add(" | taught")
  has_activity = lines.get(next + 1) is some(line) and line.starts_with("  ")
  if has_activity and rng.below(4) == 0 { _ = lines.remove(next + 1) }
  if lines.any(line => line.starts_with("topic T1 ")) and rng.below(4) == 0 {
    kind = if rng.below(2) == 0 { "new" } else { "review" }
    lines.insert(next + 1, "  {kind} T{rng.below(2)} | {1 + rng.below(60)}")
  }
}

// Marks each remaining lesson taught in turn, just as it was planned.
fn expect_steady(planned: Str) {
  var lines = lines_of(planned)
  while lines.find_where(line => is_open_lesson(line)) is some(next) {
    lines[next].add(" | taught")
    marked = lines.join("\n") + "\n"
    expect revise(marked).file == marked
  }
}

test "all term, the record is kept, and a lesson that goes as planned moves nothing" (seed: u64) {
  set_time_limit(120s)
  var rng = random.new(seed)
  var file = revise(random_term(edit rng)).file
  expect_steady(file)
  while file.lines().any(is_open_lesson) {
    var lines = lines_of(file)
    for _ in 0..1 + rng.below(3) { live_through_a_lesson(edit rng, edit lines) }
    marked = lines.join("\n") + "\n"
    file = revise(marked).file
    expect teachers_lines(file) == teachers_lines(marked)
    expect revise(file).file == file
    expect_steady(file)
  }
}

// A planner that left everything out would pass the audit.
test "everything fits in a term that has ample time" (seed: u64) {
  var rng = random.new(seed)
  term = random_topics(edit rng) + random_lessons(edit rng, 150, 40, 1)
  expect revise(term).report.ends_with("Everything fits.\n")
}

test "a damaged file is planned or refused, but never crashes the run" (
  seed: u64,
  position: u16,
  new_byte: u8?,
) {
  var rng = random.new(seed)
  var lines = lines_of(revise(random_term(edit rng)).file)
  live_through_a_lesson(edit rng, edit lines)
  var contents = copy lines.join("\n").bytes
  at = Int(position) % contents.size
  if new_byte is some(byte) { contents[at] = byte } else { contents.truncate(at) }
  _ = revise(contents) catch _ { return }
}

test "dates and numbers at the ends of their ranges" {
  term = """
    gaps 1, 1000000
    review-length 1000000
    shortest-part 1000000
    topic A | 1000000
    lesson 0000-01-01 | 1000000
    lesson 9999-12-31 | 1000000
    """
  expect revise(term).report.ends_with(
    "A, review 2: needs a gap of 3,652,425 days from Fri 9999-12-31 to keep widening, "
      + "but no lesson is that late\n"
  )
}
