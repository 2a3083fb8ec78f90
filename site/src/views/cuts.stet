// The mark at which each level begins, beside the mark at which the estimate would begin it.
import ../desk
import ../pulls
import ../rules/advice { Advice }
import ../rules/awards { award }
import ../rules/levels { Level }
import ./level_chip { LevelChip }

pub view Cuts() {
  live ranks = desk.learners.filter_map(learner => award(learner, pulls.curve, desk.levels)?.rank)

  <ul class="cuts">
    for rank, level in reverse desk.levels.all key rank {
      <li>
        <span><LevelChip rank={rank}/> <b>" {beginning(level)} "</b></span>
        <span class="count">
          "{@ranks.count(it => it == rank).with_noun("learner", "learners")} "
        </span>
        if rank > 0 and desk.advice is some(advice) {
          fairness = advice.fairness(level, pulls.curve)
          <small>"{estimated_beginning(level, advice)} "</small>
          <small class="fairness {fairness.name}">{fairness.label}</small>
        }
      </li>
    }
  </ul>
}

fn beginning(level: Level) -> Text {
  cut = level.cut_mark(pulls.curve) else return "out of reach"
  is_skipped = desk.levels.rank(pulls.curve.score(cut)) != desk.levels.rank(level.from)
  if is_skipped { "skipped" } else { "from mark {cut}" }
}

fn estimated_beginning(level: Level, advice: Advice) -> Text {
  cut = advice.fair_cut(level) else return "The estimate never reaches it"
  range = match cut.latest {
    none => " ({cut.earliest} or more)"
    some(latest) if latest > cut.earliest => " ({cut.earliest}–{latest})"
    some(_) => ""
  }

  caution = if advice.estimate.is_thin(cut.best) { ", too few learners" } else { "" }
  "Estimate {cut.best}{range}{caution}"
}
