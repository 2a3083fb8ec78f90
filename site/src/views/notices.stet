// Warnings that follow the teacher from screen to screen.
import ../desk
import ../rules/estimate { Term }
import ../rules/tally { Tally }
import ../screens

pub view UncheckedNotices() {
  for term in Term.all {
    Tally { left_out, waiting_subtotals, with_gaps, .. } = Tally.of(desk.evidence.learners(term))
    if left_out + waiting_subtotals + with_gaps > 0 {
      <p class="alert warning unchecked">
        <span>
          if left_out > 0 {
            "{term.label} has {left_out.with_noun("row", "rows")} left out until checked. "
          }
          if waiting_subtotals > 0 {
            "{term.label} has {waiting_subtotals.with_noun("subtotal", "subtotals")} of 0 waiting for a tick. "
          }
          if with_gaps > 0 {
            "{term.label} has {with_gaps.with_noun("learner", "learners")} scored but left out of the estimate, for a gap or a slip in the shared questions. "
          }
          <button class="link screen-only" on.click={screens.show(:marks)}>
            "Check the marks"
          </button>
        </span>
      </p>
    }
  }
}

pub view SetAsideNotice() {
  drawn = desk.workbook.set_aside() else return

  <p class="alert warning set-aside screen-only">
    "Your curve was for an exam out of {drawn.full_marks()}, so it's set aside, and plain percentages are in use. "
    "It comes back if you change the exam back. A pull, Follow the estimate or Move up erases it."
  </p>
}
