// Whether this term's exam was harder, and the averages that suggest why.
import ../desk
import ../rules/equating { Group }
import ../rules/estimate { Estimate }
import ../rules/statistics { mean }
import ../screens
import ./wording

pub view Verdict() {
  <div class="intro verdict">
    if desk.advice is some(advice) {
      <hgroup>
        <h2>{headline(advice.estimate)}</h2>
        <p>{explanation(advice.estimate)}</p>
      </hgroup>
      <Averages last={desk.evidence.group(:last)} this={desk.evidence.group(:this)}/>
    } else {
      <hgroup>
        <h2>"There's no estimate yet"</h2>
        <p>{wording.obstacles(desk.obstacles)}</p>
      </hgroup>
    }
  </div>
  <WeakLinkWarning/>
  <StandOutWarnings/>
}

pub view StandOutWarnings() {
  for finding in desk.findings key finding.question.line {
    if not (finding.stands_out() and desk.evidence.questions.uses(finding.question)) { continue }
    <p class="alert warning stands-out">
      <span>
        "Among the shared questions, {wording.question(finding.question)} stands out as {finding.standing.name} this term. "
        "It's in use, so it may be skewing the estimate. "
        <button class="link screen-only" on.click={screens.show(:marks)}>
          "Check the questions"
        </button>
      </span>
    </p>
  }
}

pub view WeakLinkWarning() {
  if desk.advice is some(advice) and advice.estimate.is_weakly_linked {
    <p class="alert warning weak-link">
      "The shared questions follow the totals only loosely, so the estimate may be off by more than its band shows."
    </p>
  }
}

fn headline(estimate: Estimate) -> Text {
  (this, last) = (desk.evidence.title(:this), wording.last_term(desk.evidence))
  match estimate.verdict() {
    :harder => "{this} had a harder exam than {last}"
    :easier => "{this} had an easier exam than {last}"
    :unclear => "Neither exam was clearly harder"
  }
}

pub fn explanation(estimate: Estimate) -> Text {
  range = estimate.harder_by
  (low, best, high) = (points(range.low), points(range.best), points(range.high))
  effect = match estimate.verdict() {
    :harder => "cost an average learner about {best} percentage points, and probably between {low} and {high}"
    :easier => "gave an average learner about {best} extra percentage points, and probably between {high} and {low}"
    :unclear => "may have given an average learner up to {low} extra percentage points, or cost them up to {high}"
  }

  "Going by the shared questions, this term's exam {effect}."
}

fn points(difference: F64) -> Text { difference.abs().to_fixed(1) }

view Averages(last: Group, this: Group) {
  <dl class="averages">
    <Average
      label="Average on shared questions"
      last={percent(last.subtotals(), last.paper.shared_marks)}
      this={percent(this.subtotals(), this.paper.shared_marks)}
    />
    <Average
      label="Average on the whole exam"
      last={percent(last.marks(), last.paper.full_marks)}
      this={percent(this.marks(), this.paper.full_marks)}
    />
  </dl>
}

fn percent(marks: [Int], out_of: Int) -> Int {
  (100.0 * mean(marks) / F64(out_of)).round().to_int_clamped(0, 100)
}

view Average(label: Str, last: Int, this: Int) {
  <div>
    <dt>{label}</dt>
    <dd>"Last term " <span class="bar"><i style.width="{last}%"></i></span> <b>" {last}%"</b></dd>
    <dd class="this">
      "This term " <span class="bar"><i style.width="{this}%"></i></span> <b>" {this}%"</b>
    </dd>
  </div>
}
