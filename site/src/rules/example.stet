// Two invented terms, in which a slightly weaker group sat a harder exam, and two more, in which
// a shared question leaked.
import ./evidence { Evidence }
import ./questions { QuestionList }
import ./sheet { Sheet }
import ./workbook { Workbook }

const autumn: Str = embed "example_autumn.csv"
const spring: Str = embed "example_spring.csv"
const winter: Str = embed "example_leak_winter.csv"
const summer: Str = embed "example_leak_summer.csv"
const sheets = [autumn, spring, winter, summer]

pub fn workbook() -> Workbook {
  Workbook {
    evidence: Evidence {
      last: Sheet("Autumn B1", 60, autumn),
      this: Sheet("Spring B1", 60, spring),
      shared_marks: 20,
    },
  }
}

pub fn with_leak() -> Workbook {
  Workbook {
    evidence: Evidence {
      last: Sheet("Winter B2", 60, winter),
      this: Sheet("Summer B2", 60, summer),
      mode: :by_question,
      questions: QuestionList(
        "Q2, Q1, 5\nQ3, Q5, 5\nQ5, Q4, 5\nQ7, Q8, 5\nQ9, Q11, 5\nQ12, Q10, 5"
      ),
    },
  }
}

// Whether any invented learner's marks are still in either term.
pub fn is_in(evidence: Evidence) -> Bool {
  // A teacher's own headings may well be the same as the example's.
  rows = sheets.flat_map(sheet => sheet.lines()[1..].map(line => Text(line)))
  invented = Set.of(rows.filter(line => line.bytes.any(byte => byte.is_digit())))
  [evidence.last, evidence.this].any(sheet => sheet.pasted.lines().any(line => invented.has(line)))
}

pub fn is_untouched(pasted: Str) -> Bool { sheets.has(pasted) }
