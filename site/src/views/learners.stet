// Each of this term's learners, with the score and level that the curve gives them.
import browser
import icons { Icon }
import extra/data_table { DataTable }
import ../desk
import ../rules/reports { LearnerRow, learner_row, learners_csv }
import ./level_chip { LevelChip }

pub view LearnersScreen() {
  live rows =
    desk.learners.map(it => learner_row(it, desk.curve, desk.levels, desk.advice?.estimate))
  live columns = [
    data_table.column("name", "Learner"),
    data_table.column("mark", "Mark"),
    data_table.column("score", "Score"),
    data_table.column("result", "Result", filter: true),
    data_table.column("note", "Note", cell_class: "wrap"),
  ]
  live table = data_table.table(@rows, row => "{row.line}", @columns, is_paged: false)

  <article class="card stack paper">
    <div class="intro">
      <hgroup>
        <h2>"{desk.evidence.title(:this)}: results"</h2>
        <p>"What your curve gives each learner."</p>
      </hgroup>
      <button
        class="screen-only"
        on.click={Files.download(File([learners_csv(@rows)], "results.csv"))}
      >
        <Icon name={icons.download}/>"Download CSV"
      </button>
    </div>
    <DataTable
      table={@table}
      label="Learners"
      empty="Paste this term's marks to see results."
      cell={Cell}
    />
  </article>
}

view Cell(row: LearnerRow, field: Text) {
  match field {
    "name" => "{row.name}"
    "mark" => if row.mark is some(mark) { "{mark}" } else { "–" }
    "score" => if row.score is some(score) { <b>"{score}"</b> } else { "–" }
    "result" => if row.rank is some(rank) { <LevelChip rank={rank}/> } else { <i>{row.result}</i> }
    else => if not row.note.is_empty() { <small class="muted">{row.note}</small> }
  }
}
