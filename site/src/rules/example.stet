// Two invented terms, in which a slightly weaker group sat a harder exam.
import ./workbook { Evidence, Sheet, Workbook }

const autumn: Str = embed "example_autumn.csv"
const spring: Str = embed "example_spring.csv"

pub fn workbook() -> Workbook {
  Workbook {
    evidence: Evidence {
      last: Sheet("Autumn B1", 60, autumn),
      this: Sheet("Spring B1", 60, spring),
      shared_marks: 20,
    },
  }
}

// Whether any invented learner's marks are still in either term.
pub fn is_in(evidence: Evidence) -> Bool {
  invented =
    (autumn.lines() + spring.lines()).filter(line => line.bytes.any(byte => byte.is_digit()))
  [evidence.last, evidence.this].any(sheet => sheet.pasted.lines().any(line => invented.has(line)))
}

pub fn is_untouched(pasted: Str) -> Bool { pasted == autumn or pasted == spring }
