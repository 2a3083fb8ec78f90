// Which screen is showing.
import ./pulls

pub table Screen | label: Str {
  marks          | "Marks"
  curve          | "Curve"
  learners       | "Learners"
  conversion     | "Table"
}

pub var current = Screen.curve

pub fn show(next: Screen) {
  pulls.cancel()
  @current = next
}
