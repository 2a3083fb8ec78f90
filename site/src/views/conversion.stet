// The conversion table, laid out as the sheet that's printed.
import browser
import icons { Icon }
import extra/data_table { Query }
import ../desk
import ../rules/example
import ../rules/questions { Question }
import ../rules/reports { TableRow, table_csv, table_rows }
import ../rules/support { least_support }
import ./cuts { Cuts }
import ./level_chip { LevelChip }
import ./verdict { StandOutWarnings, WeakLinkWarning, explanation }
import ./wording

pub view TableScreen() {
  live rows = table_rows(desk.curve, desk.levels, desk.advice?.estimate)

  // Four blocks fit across a sheet of paper, and an exam out of 100 fits on one sheet.
  live block_size = @rows.size.ceil_div(4).clamp(10, 26)

  fn download() {
    Files.download(File([table_csv(@rows, desk.levels)], "conversion-table.csv"))
  }

  <article class="card stack paper">
    <div class="intro">
      <hgroup>
        <h2>"{desk.evidence.title(:this)}: conversion table"</h2>
        <p>"Raw marks out of {desk.curve.full_marks()}, and reported scores out of 100."</p>
      </hgroup>
      <div class="row screen-only">
        <button on.click={download()}><Icon name={icons.download}/>"Download CSV"</button>
        <button class="primary" on.click={Window.print()}>
          <Icon name={icons.printer}/>"Print"
        </button>
      </div>
    </div>
    <Cuts/>
    <div class="blocks">
      for from in 0..@rows.size by @block_size {
        <Block rows={@rows[from..min(from + @block_size, @rows.size)]}/>
      }
    </div>
    <Footnotes/>
    <WeakLinkWarning/>
    <StandOutWarnings/>
  </article>
}

view Block(rows: List<TableRow>) {
  live columns = [
    data_table.column("mark", "Mark", sortable: false),
    data_table.column("score", "Score", sortable: false),
    data_table.column("level", "Level", cell_class: "wrap", has_data: false),
  ]
  live table = data_table.table(rows, row => "{row.mark}", @columns, Query { page_size: rows.size })

  <data_table.Table table={@table} label="Marks from {rows[0].mark}" cards={false}>
    view cell(row, field) {
      match field {
        "mark" => {
          if row.is_thin { <span class="flag" title={row.note}>"† "</span> }
          "{row.mark}"
        }
        "score" => <b>"{row.score}"</b>
        else => <LevelChip rank={row.rank}/>
      }
    }
  </data_table.Table>
}

view Footnotes() {
  <footer class="footnotes">
    if desk.advice?.estimate is some(estimate) {
      if not estimate.thin.is_empty() {
        marks = estimate.thin.map(stretch => stretch.text()).join(", ")
        <p>
          "† Marks {marks}: in one term or both, fewer than {least_support} learners were near, so the estimate is weak there."
        </p>
      }
      <p>
        "Compared with {wording.last_term(desk.evidence)}, from {desk.evidence.group(:last).scripts.size} "
        "learners then and {desk.evidence.group(:this).scripts.size} now. {explanation(estimate)}"
      </p>
    } else {
      <p>"† There's no estimate, so none of these scores has been checked against last term."</p>
    }
    list = desk.evidence.questions
    if desk.evidence.mode == :by_question and not list.all().is_empty() {
      <p class="questions-used">"Shared questions used: {named(list.used())}."</p>
      <p class="questions-left-out">
        "Left out: {named(list.all().filter(it => not list.uses(it)))}."
      </p>
    }
    if example.is_in(desk.evidence) {
      <p class="warning">"This rests on invented example marks."</p>
    }
    <p>"An absent learner gets no score and no level."</p>
  </footer>
}

fn named(questions: [Question]) -> Text {
  if questions.is_empty() { "none" } else { questions.map(wording.question).join(", ") }
}
