// Makes term files from a seed, and plays them as a teacher would, for the other tests. Their
// topics are named T0, T1 and so on, and their tests E0, E1 and so on.
import random { Rng }
import time { Date }
import ./revision { Revision, revise }

pub fn random_topics(edit rng: Rng) -> Text {
  var text = "review-length {1 + rng.below(20)}\nshortest-part {1 + rng.below(20)}\ngaps"
  var gap = 0
  for _ in 0..1 + rng.below(4) {
    gap += 1 + rng.below(4)
    text.add(" {gap}")
  }

  // Prerequisites have lower numbers, so there's no circle, but they may be listed later.
  var topics = List<Text>()
  for number in 0..rng.below(9) {
    var topic = "topic T{number} | {1 + rng.below(90)}"
    for earlier in 0..number {
      if rng.below(5) == 0 { topic.add(" | after T{earlier}") }
    }

    topics.push(topic)
  }

  rng.shuffle(edit topics)
  "{text}\n{topics.join("\n")}\n"
}

// Some lessons share a day, and some follow a holiday.
pub fn random_lessons(edit rng: Rng, count: Size, least_minutes: Size, least_days: Size) -> Text {
  var text = "", date = Date.of(2027, 12, 1) else panic("that's a date")
  for _ in 0..count {
    days = least_days + if rng.below(10) == 0 { 14 } else { rng.below(4) }
    date = date.plus_days(days) else panic("that's a date")
    text.add("lesson {date} | {least_minutes + rng.below(60)}\n")
  }

  text
}

// Some are dated before the first lesson or after the last, and some are too long for any.
fn random_exams(edit rng: Rng, topic_count: Size, lesson_count: Size) -> Text {
  var text = "", start = Date.of(2027, 11, 30) else panic("that's a date")
  for number in 0..1 + rng.below(3) {
    date = start.plus_days(rng.below(3 + 3 * lesson_count)) else panic("that's a date")
    text.add("test E{number} | {date} | {1 + rng.below(if rng.below(4) == 0 { 70 } else { 25 })}")
    if rng.below(4) == 0 {
      text.add(" | all topics")
    } else {
      for topic in 0..topic_count {
        if rng.below(3) == 0 { text.add(" | covers T{topic}") }
      }
    }

    text.add("\n")
  }

  text
}

// Half of these have tests, and half have leeway.
pub fn random_term(edit rng: Rng) -> Text {
  count = rng.below(20)
  topics = random_topics(edit rng)
  exams = if rng.below(2) == 0 { "" } else { random_exams(edit rng, topics.count("topic"), count) }
  term = topics + exams + random_lessons(edit rng, count, 1, 0)
  if rng.below(2) == 0 { term } else { "leeway {1 + rng.below(8)}\n{term}" }
}

// A term that ends a little too soon for its gaps, so that early reviews compete for its lessons.
pub fn random_short_term(edit rng: Rng) -> Text {
  (topic_count, count) = (2 + rng.below(5), 4 + rng.below(6))
  gap = count + rng.below(count)
  var text = "leeway {1 + rng.below(gap + 2)}\nreview-length {5 + rng.below(20)}\n"
  text.add("gaps {if rng.below(2) == 0 { "1 " } else { "" }}{gap} {gap + 1}\n")
  for number in 0..topic_count { text.add("topic T{number} | {1 + rng.below(30)}\n") }
  if rng.below(2) == 0 { text.add(random_exams(edit rng, topic_count, count)) }
  text + random_lessons(edit rng, count, 1, 0)
}

pub fn without_leeway(file: Str) -> Text { file.replace("leeway", "# leeway") }

pub fn lines_of(text: Str) -> List<Text> { text.lines().map(line => copy line) }

pub fn is_open_lesson(line: Str) -> Bool { line.starts_with("lesson") and line.count("|") == 1 }

// A review of the topic on a "new" or "review" line. A "sit" line is repeated as it is.
pub fn recap_of(line: Str) -> Text { line.replace("new", "review") }

// Marks the next lesson or cancels a later one, and sometimes records that it went differently.
pub fn live_through_a_lesson(edit rng: Rng, edit lines: List<Text>) {
  next = lines.find_where(line => is_open_lesson(line)) else return
  if rng.below(4) == 0 {
    at = next + rng.below(lines.size - next)
    lines[if is_open_lesson(lines[at]) { at } else { next }].add(" | canceled")
    return
  }

  lines[next].add(" | taught")
  if lines.get(next + 1) is some(first) and first.starts_with("  ") and rng.below(4) == 0 {
    lines.insert(next + 2, recap_of(first))
  }

  has_activity = lines.get(next + 1) is some(line) and line.starts_with("  ")
  if has_activity and rng.below(4) == 0 { _ = lines.remove(next + 1) }
  if lines.any(line => line.starts_with("topic T1 ")) and rng.below(4) == 0 {
    kind = if rng.below(2) == 0 { "new" } else { "review" }
    lines.insert(next + 1, "  {kind} T{rng.below(2)} | {1 + rng.below(60)}")
  }

  if lines.any(line => line.starts_with("test E0 ")) and rng.below(12) == 0 {
    lines.insert(next + 1, "  sit E0 | {1 + rng.below(60)}")
  }
}

// Plans a term, and plans it again after every few lessons until all are taught or canceled.
// Returns the file that each run was given, and what the run made of it.
pub fn play_term(edit rng: Rng, make_term: fn(edit Rng) -> Text) -> List<(Text, Revision)> {
  var file = make_term(edit rng), runs = List<(Text, Revision)>()
  loop {
    run = revise(file)
    runs.push((file, run))
    if not file.lines().any(is_open_lesson) { return runs }

    var lines = lines_of(run.file)
    for _ in 0..1 + rng.below(3) { live_through_a_lesson(edit rng, edit lines) }
    file = lines.join("\n") + "\n"
  }
}

// The lines under "Doesn't fit", which is the report's last section.
pub fn printed_misfits(run: Revision) -> List<Text> {
  lines_of(run.report.cut_text("Doesn't fit\n").1 else "")
}
