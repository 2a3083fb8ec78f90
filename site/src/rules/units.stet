// A mark is what a learner earns on the paper, and a score is what the school reports for it.

// The table has a row for every mark, and the estimate's cost grows with the square of this.
pub const max_mark = 500
pub const max_score = 100

pub type Mark = Int where 0 <= it <= max_mark, "Enter a whole mark from 0 to 500."
pub type FullMarks = Int where 1 <= it <= max_mark, "Enter a whole number from 1 to 500."
pub type Score = Int where 0 <= it <= max_score, "Enter a whole score from 0 to 100."
