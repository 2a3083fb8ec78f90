// Two invented terms, in which a slightly weaker group sat a harder exam.
import ./workbook { Evidence, Sheet, Workbook }

const autumn: Str = embed "example_autumn.csv"
const spring: Str = embed "example_spring.csv"

pub fn workbook() -> Workbook {
  Workbook {
    evidence: Evidence {
      last: Sheet("Autumn B1", 60, autumn),
      this: Sheet("Spring B1", 60, spring),
      shared_marks: 20,
    },
  }
}

pub fn is_in(evidence: Evidence) -> Bool {
  [evidence.last, evidence.this].any(sheet => is_untouched(sheet.pasted))
}

pub fn is_untouched(pasted: Str) -> Bool { pasted == autumn or pasted == spring }
