// The learners whose level changes.
import widgets/tabs
import ../desk
import ../pulls
import ../rules/awards { Move, moves }
import ../rules/curve { Curve }
import ./level_chip { LevelChip }

table Comparison | label: Str {
  each_pull      | "Each pull"
  percentages    | "vs percentages"
  estimate       | "vs estimate"
}

pub view Moves() {
  var comparison = Comparison.each_pull
  live percentages = Curve.percentages(desk.curve.full_marks())

  <h3>"Who changes level"</h3>
  <tabs.Tabs
    id="comparisons"
    aria-label="Comparison"
    items={Comparison.all}
    selected={@comparison}
    on.select={@comparison = value}
  >
    view label(tab) { {tab.label} }
  </tabs.Tabs>
  <tabs.Panel id="comparisons" class="changes">
    match @comparison {
      :each_pull => <EachPull/>
      :percentages => <Change
        title="From percentages to your curve"
        before={@percentages}
        after={pulls.curve}
      />
      :estimate => {
        if desk.fair_curve is some(fair) {
          <Change title="From the estimate to your curve" before={fair} after={pulls.curve}/>
        } else {
          <p class="muted">"There's no estimate to compare with yet."</p>
        }
      }
    }
  </tabs.Panel>
}

view EachPull() {
  if pulls.log.is_empty() {
    <p class="muted">
      "Pull the curve, and everyone who crosses into another level is named here as you go."
    </p>
  }
  for pull in pulls.log {
    <Change title={pull.label} before={pull.before} after={pull.after}/>
  }
}

view Change(title: Str, before: Curve, after: Curve) {
  live moved = moves(desk.learners, before, after, desk.levels).sorted_by(move => move.after.mark)

  <section class="change">
    <h4>"{title} " <span>{summary(@moved)}</span></h4>
    <ul>
      for move in @moved {
        <li>
          <span class="who">
            "{move.name} "
            <small>"mark {move.after.mark}, score {move.before.score} → {move.after.score} "</small>
          </span>
          <LevelChip rank={move.before.rank}/>
          <span aria-label={if move.is_up() { "up to" } else { "down to" }} role="img">
            if move.is_up() { " ↗ " } else { " ↘ " }
          </span>
          <LevelChip rank={move.after.rank}/>
        </li>
      }
    </ul>
  </section>
}

fn summary(moved: [Move]) -> Text {
  up = moved.count(move => move.is_up())
  match (up, moved.size - up) {
    (0, 0) => "nobody moves"
    (_, 0) => "{up} up"
    (0, down) => "{down} down"
    (_, down) => "{up} up, {down} down"
  }
}
