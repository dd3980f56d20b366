// Works out from a saved file what the lessons and the notes on reviews and tests have to say, from
// README.md and NOTES.md alone, and compares that with what was printed. "Doesn't fit" is checked
// in slow_model.tests.
import random
import ./random_terms { play_term, random_short_term, random_term }
import ./reader
import ./slow_model {
  days_between, days_text, has_all_minutes, label_of, least_gap, new_minutes, visits,
}

// How an activity is shown, and what a note would say of it if it was taught.
data Wording { text: Text, note: Text? = none }

// `past` is the term up to the activity, which comes next in its last lesson.
fn wording(past: Term, activity: Activity) -> Wording {
  match activity.work {
    :new(id) => teaching_wording(past, id, activity.minutes)
    :review(id) => review_wording(past, id)
    :sit(id) => Wording { text: "test      {past.exams[id].name}" }
  }
}

fn teaching_wording(past: Term, id: TopicId, minutes: Int) -> Wording {
  (topic, had) = (past.topics[id], new_minutes(past.lessons, id))
  rest = if had + minutes < topic.minutes { " (to be continued)" } else { "" }
  Wording { text: "{if had == 0 { "new " } else { "more" }}      {topic.name}{rest}" }
}

fn review_wording(past: Term, id: TopicId) -> Wording {
  topic = past.topics[id]
  uncounted = "review    {topic.name} (too early to count)"
  if not has_all_minutes(past, id) {
    return Wording { text: uncounted, note: "before it was finished, so that review doesn't count" }
  }

  visited = visits(past, id)
  (number, gap) =
    (visited.size, days_between(past, visited[visited.size - 1], past.lessons.size - 1))
  if gap == 0 {
    return Wording { text: uncounted, note: "again on the same day, so that review doesn't count" }
  }

  text = "review {number}  {topic.name} (after {days_text(gap)})"
  if number > past.gaps.size { return Wording { text } }
  needed = least_gap(past, visited, number, past.leeway)
  if gap >= needed { return Wording { text } }
  Wording { text, note: "after {days_text(gap)}, though it needed a gap of {days_text(needed)}" }
}

// `lessons` has each lesson's label, followed by a line for each of its activities.
data Listing { lessons: List<Text> = [], notes: List<Text> = [] }

// Generated topics are named T0, T1 and so on, and tests E0, E1. The initial tells these notes from
// reasons such as "reviews 1 to 3" and "the term has 5 min left".
fn is_note_on_review_or_exam(line: Str) -> Bool {
  line.contains(" reviews T") or line.contains(" has E")
}

fn printed_listing(report: Str) -> Listing {
  var listing = Listing {}
  for line in report.lines() {
    if line.contains(" min  ") { listing.lessons.push(line) }
    if line.cut_text("  (") is (label, some(_)) { listing.lessons.push(label) }
    if is_note_on_review_or_exam(line) { listing.notes.push(line) }
  }

  listing
}

fn expected_listing(term: Term) -> Listing {
  var listing = Listing {}, past = Term { ..term, lessons: [] }
  for at, lesson in term.lessons {
    past.lessons.push(Lesson { ..lesson, activities: [] })
    label = label_of(term, at)
    listing.lessons.push(label)
    for activity in lesson.activities {
      Wording { text, note } = wording(past, activity)
      listing.lessons.push("{"{activity.minutes}".pad_start(5)} min  {text}")
      if note is some(words) and activity.work is :review(id) {
        expect lesson.status == :taught
        listing.notes.push("  {label} reviews {term.topics[id].name} {words}")
      }

      if activity.work is :sit(id) and lesson.status == :taught {
        exam = term.exams[id]
        for topic_id, topic in term.topics {
          if has_all_minutes(past, topic_id) or not exam.covers.has(topic_id) { continue }
          listing.notes.push("  {label} has {exam.name} before {topic.name} was finished")
        }
      }

      past.lessons[at].activities.push(activity)
    }
  }

  listing
}

// Checks each run of a whole term, and returns all the notes on reviews and tests.
fn check_listings(seed: u64, make_term: fn(edit random.Rng) -> Text) -> List<Text> {
  var rng = random.new(seed), notes = List<Text>()
  for (_, run) in play_term(edit rng, make_term) {
    listing = printed_listing(run.report)
    expect listing == expected_listing(reader.read_term(run.file))
    notes.append(listing.notes)
  }

  notes
}

test "all term, the lessons and notes that are printed are true of the saved file" (seed: u64) {
  set_time_limit(120s)
  _ = check_listings(seed, random_term)
}

test "early reviews are printed as they're saved, and notes allow for the leeway" (seed: u64) {
  set_time_limit(120s)
  _ = check_listings(seed, random_short_term)
}

test "generated terms reach every kind of note on a review or a test" {
  set_time_limit(120s)
  var notes = List<Text>()
  for seed in 0..130 { notes.append(check_listings(u64(seed), random_term)) }
  expect notes.any(note => note.contains(" has E"))  // "has E0 before T1 was finished"
  for words in ["was finished", "same day", "though it needed"] {
    expect notes.any(note => note.contains(words))
  }
}
