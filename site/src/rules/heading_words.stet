// What the words of one heading say about its column. Every heading here is in lower case.

// The likeliest word comes first.
pub const total_words: List<Text> = ["raw", "total", "mark", "score", "exam"]
pub const shared_words: List<Text> = ["shared", "anchor", "common", "subtotal"]
pub const learner_words: List<Text> = ["learner", "student", "pupil", "candidate"]

// These don't narrow a heading to a part of the exam, as "Reading" does.
const filler_words: List<Text> = [
  "out", "of", "overall", "final", "grand", "point", "question", "result",
]

// A cell such as "55%" is a learner's, and not a heading.
pub fn is_percentage(heading: Str) -> Bool {
  claim if heading.contains("%") and heading.bytes.any(byte => byte is 'a'..='z') { result }

  ["%", "percent", "per cent", "pct"].any(sign => heading.contains(sign))
    and (not heading[0].is_digit() or heading.bytes.any(byte => byte is 'a'..='z'))
}

pub fn mentions(heading: Str, words: [Text]) -> Bool { words.any(word => heading.contains(word)) }

pub fn is_plain(heading: Str, words: [Text]) -> Bool {
  allowed = words + total_words + filler_words
  letters = heading.bytes.map(byte => if byte is 'a'..='z' or byte > 127 { byte } else { ' ' })
  letters.words()
    .list()
    .all(word => allowed.any(it => it.bytes == (word.strip_suffix("s") else word)))
}
