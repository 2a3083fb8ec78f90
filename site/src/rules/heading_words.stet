// What the words of one heading say about its column. Every heading here is in lower case.
import unicode

pub const total_words: List<Text> = ["raw", "total", "mark", "score", "exam"]
pub const shared_words: List<Text> = ["shared", "anchor", "common", "subtotal"]

// These don't narrow a heading to a part of the exam, as "Reading" does.
const filler_words: List<Text> = [
  "out", "of", "overall", "final", "grand", "point", "question", "result",
]

// Each has a total's word in it, but means something else.
const lookalikes: List<Text> = [
  "subtotal", "remark", "marker", "marked by", "examiner", "exam date", "date of exam", "exam no",
  "exam number", "exam id", "exam name", "exam room",
]

const overall_words: List<Text> = ["overall", "final", "result", "point", "sum"]

// A word that isn't listed may mean the whole exam, as "Weighted" does, so it leaves a doubt.
const part_words: List<Text> = [
  "reading", "writing", "written", "listening", "speaking", "oral", "grammar", "vocabulary",
  "vocab", "use", "essay", "composition", "comprehension", "dictation", "translation",
  "pronunciation", "interview", "part", "section", "sub", "shared", "anchor", "common",
]

// These name a part once they're given a number or a letter.
const numbered_words: List<Text> = [
  "q", "question", "part", "section", "paper", "task", "exercise", "item",
]

const joining_words: List<Text> = ["out", "of", "for", "test", "english"]

const learner_words: List<Text> = ["learner", "student", "pupil", "candidate"]
const name_part_words: List<Text> = ["first", "given", "fore", "middle", "last", "family", "sur"]

// These may stand beside "name" without making it someone else's.
const name_fillers: List<Text> = [
  "of", "the", "and", "in", "full", "second", "preferred", "participant", "trainee",
]

// "Student" only says whose the column is, where "Student name" says that it has their whole name.
pub type Naming = whole | part | learner

pub fn could_be_total(heading: Str) -> Bool {
  var rest: Text = heading
  for lookalike in lookalikes { rest = rest.replace(lookalike, " ") }
  mentions(rest, total_words)
}

// Such a heading is too vague to be taken for the total, but may still be over it.
pub fn could_be_overall(heading: Str) -> Bool {
  words_in(heading).any(word => overall_words.has(word)) and is_plain(heading, overall_words)
}

// "Reading total", "Question 2 total" and "2a (5 marks)" do, but "Total with oral" doesn't.
pub fn names_part(heading: Str) -> Bool {
  if heading.has('+') { return false }
  words = words_in(heading)
  lead = words_in(heading.cut('(').0)
  if is_numbered(words) or (not lead.is_empty() and lead.all(word => is_label(word))) {
    return true
  }

  allowed = part_words + numbered_words + joining_words + total_words
  words.all(word => allowed.has(word) or is_label(word))
    and any at, word in words { part_words.has(word) or is_numbered(words[at..]) }
}

// Returns none if any word could make it something other than the learner's own name.
pub fn naming(heading: Str) -> Naming? {
  words = words_in(heading.replace("name", " name ")).filter(word => not word.is_empty())
  if words.is_empty() or has_digit(words[0]) or heading.has('#') { return none }
  names = words.count(word => word == "name")
  is_own = words.all(word => {
    learner_words.has(word)
      or name_part_words.has(word)
      or (names > 0 and (word == "name" or name_fillers.has(word) or has_digit(word)))
  })

  if not is_own { return none }
  match (words.count(word => name_part_words.has(word)), names) {
    (0, 0) => :learner
    (1, 0 | 1) => :part
    else => :whole
  }
}

// A cell such as "55%" is a learner's, and not a heading.
pub fn is_percentage(heading: Str) -> Bool {
  claim if heading.contains("%") and heading.bytes.any(byte => byte is 'a'..='z') { result }

  ["%", "percent", "per cent", "pct"].any(sign => heading.contains(sign))
    and (not heading[0].is_digit() or heading.bytes.any(byte => byte is 'a'..='z'))
}

pub fn mentions(heading: Str, words: [Text]) -> Bool { words.any(word => heading.contains(word)) }

pub fn is_plain(heading: Str, words: [Text]) -> Bool {
  allowed = words + total_words + filler_words
  words_in(heading).all(word => allowed.has(word) or has_digit(word))
}

fn is_numbered(words: [Text]) -> Bool {
  words is [word, label, ..] and numbered_words.has(word) and is_label(label)
}

fn is_label(word: Str) -> Bool { word.size == 1 or has_digit(word) }

fn has_digit(word: Str) -> Bool { word.bytes.any(byte => byte.is_digit()) }

// A number is a word of its own, and a plural loses its "s". So "Q2a marks" is q, 2, a and mark.
fn words_in(heading: Str) -> List<Text> {
  var spaced = "", follows_digit = false
  for char in heading.chars {
    if char.is_digit() != follows_digit { spaced.add(" ") }
    follows_digit = char.is_digit()
    spaced.push_char(if follows_digit or unicode.is_letter(char) { char } else { ' ' })
  }

  spaced.words().list().map(word => Text(word.strip_suffix("s") else word))
}
