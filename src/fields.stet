// Splits a line of a term file into its fields, and reads the values in them.
import time { Date }
import unicode
import ./term { Days, Minutes, max_number }

// Something in the file that the teacher has to correct.
pub data Mistake { line_number: Int?, message: Text }

// "topic Fractions | 40 min" has the keyword "topic", and the fields "Fractions" and "40 min".
pub data Line { number: Int, keyword: Text, fields: List<Text> }

// Returns none for a blank line or a comment.
pub fn split_line(number: Int, text: Str) -> Line? {
  if unicode.trim(text).starts_with("#") { return none }
  (keyword, rest) = try cut_keyword(text)
  Line { number, keyword, fields: rest.split('|').map(field => single_spaced(field)) }
}

pub fn is_indented_comment(text: Str) -> Bool {
  unicode.trim(text).starts_with("#") and not text.starts_with("#")
}

pub fn is_commented_out_lesson(comment: Str) -> Bool {
  // "lesson", a date and "|" in a row count anywhere, even if a remark runs straight into them.
  for rest in comment.lower_ascii().split_text("lesson")[1..] {
    if rest.cut('|') is (date, some(_)) and is_date(date) { return true }
  }

  // That leaves a line whose "|" is missing, or that has a stray "#". It mustn't have a remark.
  first_field = comment.cut('|').0.replace("#", " ")
  cut_keyword(first_field) is some(("lesson", date)) and is_date(date)
}

fn is_date(text: Str) -> Bool { Date.parse(unicode.trim(text)) is not none }

// Whether an editor may show this one line as several.
pub fn has_inner_break(text: Str) -> Bool {
  unicode.trim(text).chars
    .any(c => c is '\r' | '\u{b}' | '\u{c}' | '\u{85}' | '\u{2028}' | '\u{2029}')
}

// Returns the first word in lower case and the words after it, or none if there are no words.
pub fn cut_keyword(text: Str) -> (Text, Text)? {
  words = single_spaced(text)
  if words.is_empty() { return none }
  (first, rest) = words.cut(' ')
  (first.lower_ascii(), copy (rest else ""))
}

fn single_spaced(text: Str) -> Text { unicode.words(text).list().join(" ") }

const dot_above = '\u{307}'

// Two names are the same if their keys are. It's Unicode's key, but with I, i, İ and ı as one
// letter, since Turkish pairs them differently. In Unicode's key, İ is an i followed by a dot
// above.
pub fn name_key(name: Str) -> Text {
  folded = unicode.name_key(name)
  if folded.is_ascii() { return folded }

  var key = "", is_on_i = false
  for c in unicode.nfd(folded).chars {
    if is_on_i and c == dot_above { continue }
    key.push_char(if c == 'ı' { 'i' } else { c })
    is_on_i = c is 'i' | 'ı' or (is_on_i and goes_before_dot(c))
  }

  key
}

// Whether it's a mark, such as a hook below, that Unicode puts between a letter and its dot above.
fn goes_before_dot(c: Char) -> Bool { unicode.nfd("{dot_above}{c}") == "{c}{dot_above}" }

pub fn Line.mistake(self, message: Str) -> Mistake { Mistake { line_number: @number, message } }

// The value of a line that has just one.
pub fn Line.only_field(self) -> Str {
  [field] = @fields else fail @mistake("\"{@keyword}\" takes one value, with no \"|\"")
  field
}

pub fn Line.minutes(self, field: Str) -> Minutes {
  if field.trim_suffix("min").trim().to_int() is some(number)
      and Minutes.of(number) is some(minutes) {
    return minutes
  }

  fail @mistake("expected minutes from 1 to {max_number}, as in \"40 min\", not \"{field}\"")
}

pub fn Line.days(self, word: Str) -> Days {
  if word.to_int() is some(number) and Days.of(number) is some(days) { return days }
  fail @mistake("expected a number of days from 1 to {max_number}, not \"{word}\"")
}

pub fn Line.date(self, field: Str) -> Date {
  Date.parse(field) else fail @mistake("expected a real date such as 2027-01-31, not \"{field}\"")
}
