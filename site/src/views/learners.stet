// Each of this term's learners, with the score and level that the curve gives them.
import browser
import icons { Icon }
import extra/data_table { Column }
import widgets/toasts
import ../desk
import ../pulls
import ../rules/awards { moves }
import ../rules/near_misses { NearMiss }
import ../rules/reports { LearnerRow, learner_row, learners_csv }
import ./level_chip { LevelChip }

const near_miss_field = "near_miss.marks_short"

pub view LearnersScreen() {
  live rows =
    desk.learners.map(it => learner_row(it, desk.curve, desk.levels, desk.advice?.estimate))
  live near_misses = @rows.count(row => row.near_miss is not none)
  live columns = columns_for(@near_misses > 0)
  live table = data_table.table(@rows, row => "{row.line}", @columns, is_paged: false)

  <article class="card stack paper">
    <div class="intro">
      <hgroup>
        <h2>"{desk.evidence.title(:this)}: results"</h2>
        <p>"What your curve gives each learner."</p>
      </hgroup>
      <button
        class="screen-only"
        on.click={Files.download(File([learners_csv(@rows)], "results.csv"))}
      >
        <Icon name={icons.download}/>"Download CSV"
      </button>
    </div>
    if @near_misses > 0 {
      <p class="near-misses screen-only">
        <b>"{@near_misses.with_noun("near miss", "near misses")}."</b>
        " Move up changes your curve, so anyone else who's short of that level with the same mark, or a higher one, moves up too."
      </p>
    }
    <data_table.Toolbar table={@table}/>
    <data_table.Table
      table={@table}
      label="Learners"
      empty="Paste this term's marks to see results."
    >
      view header(index, column) {
        <data_table.Header
          table={@table}
          index={index}
          column={column}
          class.screen-only={column.field == near_miss_field}
        />
      }
      // The row takes the focus when its button goes, so that Tab carries on from there.
      view row(index, row) {
        <data_table.TableRow table={@table} index={index} row={row} cell={Cell} tabindex="-1"/>
      }
    </data_table.Table>
    <data_table.Footer table={@table}/>
  </article>
}

fn columns_for(has_near_misses: Bool) -> List<Column> {
  var columns: List<Column> = [
    data_table.column("name", "Learner"),
    data_table.column("mark", "Mark", width: 80),
    data_table.column("score", "Score", width: 80),
    data_table.column("result", "Result", filter: true),
    data_table.column("note", "Note", cell_class: "wrap"),
  ]

  // Only the rows in view are drawn, so sorting by this is how Tab reaches every near miss.
  if has_near_misses {
    columns.push(
      data_table.column(
        near_miss_field,
        "Near miss",
        width: 260,
        cell_class: "screen-only",
        searchable: false,
      )
    )
  }

  columns
}

view Cell(row: LearnerRow, field: Text) {
  match field {
    "name" => "{row.name}"
    "mark" => if row.mark is some(mark) { "{mark}" } else { "–" }
    "score" => if row.score is some(score) { <b>"{score}"</b> } else { "–" }
    "result" => if row.rank is some(rank) { <LevelChip rank={rank}/> } else { <i>{row.result}</i> }
    "note" => if not row.note.is_empty() { <small class="muted">{row.note}</small> }
    else => if row.near_miss is some(miss) {
      <div class="near-miss">
        <small>"{miss.marks_short.with_noun("mark", "marks")} short of {miss.level}"</small>
        // A double click or a held key would also press whichever button takes this one's place.
        <button
          class="small"
          aria-label="Move up {row.name}"
          on.click={if event.click_count < 2 { move_up(row.name, miss) }}
          on.keydown.enter={if event.repeat { event.prevent_default() }}
        >
          "Move up"
        </button>
      </div>
    }
  }
}

fn move_up(name: Str, miss: NearMiss) {
  before = desk.curve
  pulls.move_up(miss)
  others = moves(desk.learners, before, desk.curve, desk.levels).count(move => move.name != name)
  toasts.show(
    if others == 0 {
      "{name} moved up to {miss.level}."
    } else {
      "{name} and {others.with_noun("other", "others")} moved up to {miss.level}. The Curve screen names them."
    }
  )
}
