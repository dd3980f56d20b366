import random { Rng }
import unicode
import ./moves { find_removed }

fn mistake_in(text: Str) -> Text {
  _ = read_term(text) catch e { return "{e.line_number else 0}: {e.message}" }
  "no mistake"
}

test "reads topics in the file's order, and lessons in date order" {
  term = read_term("""
    # Spring
    topic Mean, median and C# | 40 min
    lesson 2027-01-13 | 30

      Lesson  2027-01-11|50min
    topic Angles | 25 min
    """)
  expect term.topics.map(topic => "{topic.name}={topic.minutes}")
    == ["Mean, median and C#=40", "Angles=25"]
  expect term.lessons.map(lesson => "{lesson.date}={lesson.minutes}")
    == ["2027-01-11=50", "2027-01-13=30"]
}

test "names the line of each mistake" {
  expect mistake_in("\ntopik A | 5") == "2: a line can't begin with \"topik\""
  expect mistake_in("topic A") == "1: expected \"topic NAME | 40 min\""
  expect mistake_in("topic | 5") == "1: the topic has no name"
  expect mistake_in("topic A b | 5\ntopic a  B | 5") == "2: there's already a topic \"a B\""
  expect mistake_in("lesson 2027-01-11").starts_with("1: expected \"lesson 2027-01-31 | 50 min\"")
  expect mistake_in("lesson 2027-02-30 | 5")
    == "1: expected a real date such as 2027-01-31, not \"2027-02-30\""
}

test "refuses a length that isn't a whole number of minutes in range" {
  length = each("", "0", "-5", "1.5", "1h", "1000001", "99999999999999999999")
  expect mistake_in("topic A | {length}")
    == "1: expected minutes from 1 to 1000000, as in \"40 min\", not \"{length}\""
}

test "keeps the teacher's order, but pulls prerequisites ahead" {
  term = read_term("""
    topic A | 5
    topic B | 5 | after e | After D
    topic C | 5
    topic D | 5
    topic E | 5 | after F
    topic F | 5 | after A
    """)
  expect term.teaching_order().map(id => term.topics[id].name).join("") == "ADFEBC"
}

test "naming a prerequisite twice is the same as naming it once" {
  topics = "topic A | 5\ntopic B | 5\ntopic C | 5 | after A | after B"
  again = each("B", "A", "a", "b | after A")
  expect read_term("{topics} | after {again}") == read_term(topics)
}

test "refuses prerequisites that are unknown or circular" {
  expect mistake_in("topic A | 5 | after B") == "1: there's no topic \"B\""
  expect mistake_in("topic A | 5 | B") == "1: expected \"after TOPIC\", not \"B\""
  expect mistake_in("topic A | 5 | after A")
    == "0: prerequisites go round in a circle: \"A\" after \"A\""
  expect mistake_in("topic A | 5 | after B\ntopic B | 5 | after C\ntopic C | 5 | after A")
    == "0: prerequisites go round in a circle: \"A\" after \"B\" after \"C\" after \"A\""
}

test "a setting has one value" {
  expect read_term("shortest-part 15 min").shortest_part == 15
  expect mistake_in("shortest-part 5\nshortest-part 5") == "2: \"shortest-part\" is set twice"
  expect mistake_in("shortest-part 5 | 6") == "1: \"shortest-part\" takes one value, with no \"|\""
}

test "gaps have to widen" {
  expect read_term(each("gaps 1, 3, 9 days", "gaps 1 3 9", "gaps 1,3,9")).gaps == [1, 3, 9]
  expect mistake_in("gaps 2, 7, 7") == "1: gaps have to widen, but 7 comes after 7"
  expect mistake_in("gaps 0, 7") == "1: expected a number of days from 1 to 1000000, not \"0\""
  expect mistake_in("gaps") == "1: expected \"gaps 2, 7, 14 days\""
}

test "a line of gaps means the same with day as with days, even if it's refused" {
  numbers = each("", "1", "7", "1, 3", "1 3,9", "3, 1", "0", "1 day", "1 days", "1 days, 3")
  start = "gaps {numbers}{each("", " ", ", ", "\t")}"
  end = each("", " ", "\r\n", " | 2")
  (singular, plural) = ("{start}day{end}", "{start}days{end}")
  expect mistake_in(singular) == mistake_in(plural)
  if mistake_in(plural) == "no mistake" {
    expect read_term(singular).gaps == read_term(plural).gaps
  }
}

test "the leeway is one number, written as a gap is" {
  expect read_term("").leeway == 0
  expect read_term("Leeway 3" + each("", " days", " day", "days", ", days")).leeway == 3
  expect mistake_in("leeway" + each("", " days", " 2, 3", " 2 weeks"))
    == "1: expected \"leeway 3 days\""
  expect mistake_in("leeway 2 | 3") == "1: \"leeway\" takes one value, with no \"|\""
}

test "refuses a leeway that isn't a whole number of days in range" {
  number = each("0", "-1", "1.5", "1000001")
  expect mistake_in("leeway {number} days")
    == "1: expected a number of days from 1 to 1000000, not \"{number}\""
}

test "reads each lesson's mark, and the lines under it" {
  term = read_term("""
    lesson 2027-01-11 | 50 | Taught
      new angles | 30 min
      # They found this hard.
      # Lesson 2027-01-12 was meant for more of it.
      review Angles | 5
    lesson 2027-01-12 | 50 | cancelled
    lesson 2027-01-13 | 50 | canceled
      new Circles | 30
    lesson 2027-01-14 | 50
    topic Angles | 30
    """)
  expect term.lessons.map(lesson => lesson.status) == [:taught, :canceled, :canceled, :open]
  expect term.lessons[0].activities
    == [Activity { work: :new(0), minutes: 30 }, Activity { work: :review(0), minutes: 5 }]
  expect term.dropped.keys() == [term.lessons[2].line_number]
  expect term.dropped.values() == [[Dropped { kind: :topic, name: "Circles" }]]
}

test "refuses a record of teaching that it would have to guess at" {
  taught = "topic A | 5\nlesson 2027-01-11 | 50 | taught\n"
  expect mistake_in("lesson 2027-01-11 | 50 | tought")
    == "1: expected \"taught\" or \"canceled\", not \"tought\""
  expect mistake_in(taught + "new A") == "3: expected \"new TOPIC | 10 min\""
  expect mistake_in(taught + "new B | 5")
    == "3: \"B\" was taught, but there's no such topic; was it renamed?"
  expect mistake_in(taught + each("", "# lesson 2027-01-12 | 50", "topic B | 5") + "\n  new A | 5")
    == "4: a \"new\" line has to be right under its lesson"
  expect mistake_in("review A | 5") == "1: a \"review\" line has to be right under its lesson"
  expect mistake_in(taught + "lesson 2027-01-10 | 50")
    == "3: mark this lesson taught or canceled, since a later one (2027-01-11) is taught"
}

test "a lesson that's commented out doesn't hand its plan to the taught one before it" {
  term = """
    topic A | 45
      lesson 2027-01-11 | 50 | taught
      new A | 45 min
      # lesson 2027-01-13 | 50
      review A | 5 min
    """
  expect mistake_in(term) == "5: a \"review\" line has to be right under its lesson"
}

fn mistake_after_comment(comment: Str) -> Text {
  mistake_in("topic A | 5\nlesson 2027-01-11 | 50 | taught\n  # {comment}\n  new A | 5")
}

test "lesson, a date and | in a row hide a lesson, whatever the case or spacing" {
  space = each("", " ", " \t", "\u{a0}")
  hidden = "{each("lesson", "LeSSON")}{space}2027-01-12{space}|"
  expect mistake_after_comment(each("", "snow", "no lesson | snow: ") + hidden)
    == "4: a \"new\" line has to be right under its lesson"
}

test "lesson and a date with no | after them hide a lesson only if there's no remark" {
  expect mistake_after_comment("lesson 2027-01-12")
    == "4: a \"new\" line has to be right under its lesson"
  comment = each(
    "snow: lesson 2027-01-12",
    "lesson 2027-01-12 needs rulers | pens",
    "see lesson 3 | page 12",
    "see lesson 2027-02-30 | 20",
    "2027-01-12 | lesson",
  )
  expect mistake_after_comment(comment) == "no mistake"
}

test "a stray # next to the date is no remark" {
  comment = each("lesson # 2027-01-12", "lesson # 2027-01-12 | 20", "lesson 2027-01-12 # | 20")
  expect mistake_after_comment(comment) == "4: a \"new\" line has to be right under its lesson"
  expect mistake_after_comment("snow: {comment}") == "no mistake"
}

test "a comment that ends in a bare carriage return doesn't hide the lines after it" {
  expect mistake_in("# Spring\rtopic A | 45\rlesson 2027-01-11 | 50\r")
    == "1: this line has an unusual line break in it; save the file with LF or CRLF line endings"
}

test "reads tests in order of date and then as listed, with the topics that each covers" {
  term = read_term("""
    test Final | 2027-03-26 | 45 min | All  Topics | all topics
    topic A | 5
    Test Unit  1|2027-01-15|30|covers c | Covers A | covers C
    test Quiz | 2027-01-15 | 10 min
    topic B | 5
    topic C | 5
    """)
  expect term.exams.map(exam => "{exam.name}, {exam.date}, {exam.minutes}, {exam.covers}") == [
    "Unit 1, 2027-01-15, 30, [0, 2]",
    "Quiz, 2027-01-15, 10, []",
    "Final, 2027-03-26, 45, [0, 1, 2]",
  ]
}

test "refuses a test that's incomplete, or unclear about what it covers" {
  start = "topic A | 5\ntest X | 2027-01-15 | 30"
  expect mistake_in("test X | 30 min") == "1: expected \"test NAME | 2027-01-31 | 30 min\""
  expect mistake_in("test | 2027-01-15 | 30") == "1: the test has no name"
  expect mistake_in("test X | 30 min | 2027-01-15").starts_with("1: expected a real date")
  expect mistake_in("test X | 2027-01-15 | 0").starts_with("1: expected minutes")
  expect mistake_in("{start} | covers B") == "2: there's no topic \"B\""
  expect mistake_in("{start} | covers X") == "2: there's no topic \"X\""
  expect mistake_in("{start} | A") == "2: expected \"covers TOPIC\" or \"all topics\", not \"A\""
  expect mistake_in("{start} | {each("covers A | all topics", "all topics | covers A")}")
    == "2: \"covers\" can't go with \"all topics\""
}

test "refuses a test whose name a topic or another test has" {
  exam = "test Unit 1 | 2027-01-15 | 30\n"
  expect mistake_in(exam + "topic unit  1 | 5") == "1: there's already a topic \"Unit 1\""
  expect mistake_in(exam + "test UNIT 1 | 2027-01-01 | 5") == "2: there's already a test \"UNIT 1\""
}

test "a sit line names a test, and has to name a known one if its lesson is taught" {
  start = "topic A | 5\ntest Y | 2027-02-01 | 9\ntest X | 2027-01-15 | 30\nlesson 2027-01-11 | 50"
  expect read_term("{start} | taught\nSit y | 7").lessons[0].activities
    == [Activity { work: :sit(1), minutes: 7 }]
  expect read_term("{start}\nsit Z | 7").dropped.values() == [[Dropped { kind: :exam, name: "Z" }]]
  expect mistake_in("{start} | taught\nsit A | 7")
    == "5: \"A\" was sat, but there's no such test; was it renamed?"
  expect mistake_in("{start} | taught\nnew X | 7")
    == "5: \"X\" was taught, but there's no such topic; was it renamed?"
  expect mistake_in("{start}\nsit X") == "5: expected \"sit TEST | 10 min\""
  expect mistake_in("{start}\n\nsit X | 7") == "6: a \"sit\" line has to be right under its lesson"
}

test "a removed topic and a removed test are two things, even if they had one name" {
  term = read_term("lesson 2027-01-11 | 50\nnew A | 5\nsit a | 5\nreview a | 5")
  expect find_removed(term)
    == [Dropped { kind: :topic, name: "A" }, Dropped { kind: :exam, name: "a" }]
}

// Whether two names are taken as one, which has to be the same wherever names are compared.
fn is_one_name(a: Str, b: Str) -> Bool {
  (topic, exam) = ("topic {a} | 5\n", "test {a} | 2027-01-15 | 5\n")
  (open, taught) = ("lesson 2027-01-11 | 50\n", "lesson 2027-01-11 | 50 | taught\n")
  references = [
    "{topic}topic Other | 5 | after {b}",
    "{topic}test Other | 2027-01-15 | 5 | covers {b}",
    "{topic}{taught}new {b} | 5",
    "{topic}{taught}review {b} | 5",
    "{exam}{taught}sit {b} | 5",
  ]
  repeats = ["{topic}topic {b} | 5", "{exam}topic {b} | 5", "{exam}test {b} | 2027-01-15 | 5"]
  removals = ["{open}new {a} | 5\nreview {b} | 5", "{open}sit {a} | 5\nsit {b} | 5"]
  answers = references.map(file => mistake_in(file) == "no mistake")
    + repeats.map(file => mistake_in(file).contains("there's already"))
    + removals.map(file => find_removed(read_term(file)).size == 1)
  expect answers.all(answer => answer == answers[0])
  answers[0]
}

// Letters that change in other ways with their case, and marks that go above or below a letter.
fn random_letters(edit rng: Rng) -> Text {
  pieces: List<Text> = ["i", "İ", "ı", "Ş", "z", "ß", "ﬁ", "ị", "\u{301}", "\u{307}", "\u{323}"]
  List.filled_by(rng.below(4), _ => pieces[rng.below(pieces.size)]).join("")
}

test "I, i, İ and ı are one letter in any name, and case still makes no difference" (seed: u64) {
  var rng = random.new(seed)
  (start, end) = (random_letters(edit rng), random_letters(edit rng))
  for letter in ["I", "i", "İ", "ı"] {
    name = "{start}{letter}{end}"
    forms = [name, unicode.lower(name), unicode.upper(name), unicode.nfc(name), unicode.nfd(name)]
    expect is_one_name("{start}i{end}", forms[rng.below(forms.size)])
  }
}

test "every other accent or dot still tells names apart" {
  (a, b) = each(("ş", "s"), ("î", "i"), ("Í", "İ"), ("ị", "ı"), ("iż", "iz"), ("í\u{307}", "í"))
  expect not is_one_name(a, b)
}
