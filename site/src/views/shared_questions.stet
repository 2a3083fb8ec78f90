// The list of shared questions, and what the page made of each line.
import extra/data_table { Query }
import ../desk
import ../rules/findings { Finding, least_judged, least_marks, least_points, whole_points }
import ../rules/questions { FaultyLine, LineFault, Question }

pub view QuestionsCard() {
  live list = desk.evidence.questions
  live faulty = desk.evidence.faulty_lines()

  <section class="card stack shared-questions">
    <h3>"Shared questions"</h3>
    <div class="halves">
      <div class="stack">
        <label>
          "The list"
          <textarea
            aria-label="List of shared questions"
            placeholder="Q3, Q7, 5\nQ4, Q2, 10"
            spellcheck="false"
            value={@list.text}
            on.input={desk.edit_questions(value)}
          ></textarea>
          <small>
            "Give each question a line: last term's heading, this term's heading, and what it's out of."
          </small>
        </label>
        <ul class="faults">
          for line in @faulty key line.question.line {
            <li><b>"Line {line.question.line}: "</b>{explanation(line)}</li>
          }
        </ul>
      </div>
      if not @list.all().is_empty() {
        <div class="stack">
          <QuestionTable/>
          if not desk.findings.is_empty() {
            <small class="muted">
              "These are the averages of the learners who shape the estimate. A question stands out if its change is at least {least_points} points from the median change, and more than luck would explain. "
              "To be judged it needs {least_marks} marks in each term, and so do at least {least_judged - 1} others."
            </small>
          }
          if @faulty.is_empty() and not @list.used().is_empty() {
            <p class="out-of">"The shared questions are out of {@list.full_marks()}."</p>
          }
        </div>
      }
    </div>
  </section>
}

fn explanation(line: FaultyLine) -> Text {
  line.faults.map(fault => sentence(line.question, fault)).join(" ")
}

fn sentence(question: Question, found: LineFault) -> Text {
  :heading(term, fault) = found
    else return "The line has to end with what the question is out of, as a whole number above 0."
  (heading, whose) = (question.heading(term), "{term.label}'s")
  match fault {
    :missing if heading.is_empty() => "{whose} heading isn't given."
    :missing => "{whose} marks have no heading “{heading}”."
    :twice => "{whose} marks have the heading “{heading}” more than once."
    :name => "{whose} “{heading}” is a column of names."
    :total => "{whose} “{heading}” is the total."
    :listed(line) => "{whose} “{heading}” is already on line {line}."
  }
}

view QuestionTable() {
  live rows = desk.evidence.questions.all()
  live columns = [
    data_table.column("use", "Use", has_data: false),
    data_table.column("last", "Last term", sortable: false),
    data_table.column("this", "This term", sortable: false),
    data_table.column(
      "change",
      "Change",
      hidden: desk.findings.is_empty(),
      cell_class: "wrap",
      has_data: false,
    ),
  ]
  live table =
    data_table.table(@rows, row => "{row.line}", @columns, Query { page_size: @rows.size })

  <data_table.Table table={@table} label="Shared questions" cards={false}>
    view cell(row, field) {
      finding = desk.findings.first_where(it => it.question == row)

      match field {
        "use" => <input
          type="checkbox"
          aria-label="Use {row.last}, {row.this}"
          checked={desk.evidence.questions.uses(row)}
          on.change={desk.set_use(row, checked)}
        />
        "last" => {
          "{row.last}"
          if finding is some(found) { <Average percentage={found.last}/> }
        }
        "this" => {
          "{row.this}"
          if finding is some(found) { <Average percentage={found.this}/> }
        }
        else => if finding is some(found) { <Change finding={found}/> }
      }
    }
  </data_table.Table>
}

view Average(percentage: F64?) {
  <b class="average">
    if percentage is some(it) { " {whole_points(it)}%" } else { " no marks" }
  </b>
}

view Change(finding: Finding) {
  if finding.change() is some(change) {
    points = whole_points(change)
    "{if points > 0 { "+" } else if points < 0 { "−" } else { "" }}{points.abs()} "
  }
  match finding.standing {
    :easier | :harder => <span class="badge warning standing">{finding.standing.name}</span>
    :unjudged => <small class="muted standing">"not judged"</small>
    :ordinary => {}
  }
}
