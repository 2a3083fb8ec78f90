// One term's marks, and what the page made of them.
import icons { Icon }
import uploads
import widgets/toasts
import ../desk
import ../rules/candidates { Doubt }
import ../rules/estimate { Term }
import ../rules/example
import ../rules/layout { Layout }
import ../rules/mode { Mode }
import ../rules/roster { Learner }
import ../rules/tally { Tally }
import ./erasing

pub view TermCard(term: Term, children: view()) {
  live sheet = desk.evidence.sheet(term)
  live mode = desk.evidence.mode
  live learners = desk.evidence.learners(term)
  live layout = Layout.of(@sheet.pasted, @mode)

  <uploads.DropZone class="card stack term-{term.name}" on.files={open_file(term, value)}>
    <div class="row">
      <h3>{term.label}</h3>
      <uploads.FileButton
        class="ghost small end"
        accept=".csv,.tsv,.txt"
        multiple={false}
        on.files={open_file(term, value)}
      >
        <Icon name={icons.file_up}/>"Open a CSV file"
      </uploads.FileButton>
    </div>
    <div class="fields">
      <label>
        "Name"
        <input
          aria-label="{term.label}'s name"
          placeholder={term.label}
          value={@sheet.name}
          on.input={desk.set_name(term, value)}
        />
      </label>
      <label>
        "Exam out of"
        <input
          aria-label="{term.label}'s exam out of"
          inputmode="numeric"
          value={@sheet.full_marks}
          on.change={desk.set_full_marks(term, value)}
        />
      </label>
    </div>
    // Some spreadsheets copy a picture of the cells too, which the drop zone mustn't take for a
    // file.
    <textarea
      on.paste={event.stop_propagation()}
      aria-label="{term.label}'s marks"
      placeholder={sample_marks(@mode)}
      spellcheck="false"
      value={@sheet.pasted}
      on.input={desk.edit_marks(term, value)}
    ></textarea>
    <Badges tally={Tally.of(@learners)}/>
    if not @sheet.pasted.is_blank() {
      <small class="muted">
        <span class="names">{names_note(@layout)}</span>
        if columns_note(@layout) is some(note) { " " <span class="columns">{note}</span> }
      </small>
    }
    for at, doubt in @layout.basis.doubts() key at {
      <p class="alert warning doubt">{question_about(doubt)}</p>
    }
    <ul class="queries">
      for learner in @learners { <Queries term={term} learner={learner}/> }
      for summary in @layout.summaries {
        place = "Line {summary.line}, {summary.name}: "

        <li>
          <b>{place}</b>
          "This is skipped as a summary row. A learner of this name needs a fuller one."
        </li>
        if summary.is_joined { <JoinedLines place={place}/> }
      }
    </ul>
    children()
  </uploads.DropZone>
}

table sample_marks(mode: Mode) -> Str {
  :one_subtotal => "Name, Total, Shared\nAna Costa, 41, 13\nWei Lin, absent"
  :by_question  => "Name, Total, Q1, Q2, Q3\nAna Costa, 41, 4, 2, 5\nWei Lin, absent"
}

fn names_note(layout: Layout) -> Text {
  if layout.names.is_empty() { return "No names are read. Head their column “Name”." }
  if layout.name_headings is [] | [""] { return "Names are read from the first column." }
  "Names are read from {quoted(layout.name_headings)}."
}

fn columns_note(layout: Layout) -> Text? {
  match layout.basis {
    :headings(row, columns) => {
      totals = "Totals are read from “{row.cell(columns.total)}”"
      if layout.mode == :one_subtotal and columns.shared is some(shared) {
        "{totals}, and shared subtotals from “{row.cell(shared)}”."
      } else {
        "{totals}."
      }
    }
    :position if not layout.learners.is_empty() =>
      "Totals are read from the second column, and shared subtotals from the third."
    else => none
  }
}

fn question_about(doubt: Doubt) -> Text {
  match doubt {
    :totals(headings) => "{quoted(headings)} could each be the total. Head the right one just “Total”. Remove any other, or head it by its part of the exam, such as “Written”."
    :subtotals(headings) =>
      "{quoted(headings)} could each be the shared subtotal. Head only the right one “Shared”."
    :merged(heading) => "“{heading}” is followed by a blank heading with numbers under it, so it may span several columns. Give each of them its own heading, on one line."
  }
}

fn quoted(headings: [Text]) -> Text { headings.map(heading => "“{heading}”").join(" and ") }

view Badges(tally: Tally) {
  <p class="row tally">
    <span class="badge primary">"{tally.sat} sat"</span>
    <span class="badge">"{tally.absent} absent"</span>
    if tally.left_out > 0 {
      <span class="badge danger">"{tally.left_out} left out until checked"</span>
    }
    if tally.waiting_subtotals > 0 {
      <span class="badge warning">
        "{tally.waiting_subtotals.with_noun("subtotal", "subtotals")} waiting"
      </span>
    }
    if tally.with_gaps > 0 {
      <span class="badge warning">"{tally.with_gaps} with gaps"</span>
    }
  </p>
}

view Queries(term: Term, learner: Learner) {
  place = "Line {learner.line}, {learner.name}: "

  match learner.entry {
    :unreadable(fault) => <li class="fault"><b>{place}</b>{fault.message}</li>
    :unconfirmed_zero | :sat(0, _) => {
      <li>
        <b>{place}</b>"A total of 0 may be an absence, so it only counts if you tick this."
        <label>
          <input
            type="checkbox"
            checked={learner.entry is :sat(_, _)}
            on.change={desk.set_tick(term, :total, learner.name, checked)}
          />
          "{learner.name} sat the exam and earned 0"
        </label>
      </li>
    }
    :sat(_, :waiting) | :sat(_, :counted(0)) => {
      <li>
        <b>{place}</b>
        "A subtotal of 0 may mean that the shared questions were missed. This mark gets a score, but only shapes the estimate if you tick this."
        <label>
          <input
            type="checkbox"
            checked={learner.entry.counts(:subtotal)}
            on.change={desk.set_tick(term, :subtotal, learner.name, checked)}
          />
          "{learner.name} answered the shared questions and earned 0"
        </label>
      </li>
    }
    :sat(_, :blank) => <li>
      <b>{place}</b>
      "There's no shared subtotal, so this mark gets a score but doesn't shape the estimate."
    </li>
    :sat(_, :gaps(headings)) => <li>
      <b>{place}</b>
      "There's no proper mark for {headings.join(", ")}, so this total gets a score but doesn't shape the estimate. "
      "A mark has to be whole, from 0 to what its question is out of."
    </li>
    :sat(_, :over_total) => <li>
      <b>{place}</b>
      "The questions in use add up to more than the total, so it gets a score but doesn't shape the estimate."
    </li>
    :sat(_, :counted(_) | :not_added) | :absent => {}
  }
  if learner.has_repeated_name {
    <li><b>{place}</b>"This name is on an earlier line too. They count as different people."</li>
  }
  if learner.is_joined { <JoinedLines place={place}/> }
}

view JoinedLines(place: Str) {
  <li><b>{place}</b>"A cell in quotes runs over several lines, so they count as one row."</li>
}

action open_file(term: Term, files: List<File>) {
  queue if running

  file = files.first() else return
  if await Files.read_text(file) is some(text) {
    if await may_replace(term) { desk.replace_marks(term, text) }
  } else {
    toasts.show(
      "That file isn't plain text. Save it as “CSV UTF-8”, or paste its cells.",
      kind: :error,
    )
  }
}

fn may_replace(term: Term) -> Bool {
  marks = desk.evidence.sheet(term).pasted
  if marks.is_blank() or example.is_untouched(marks) { return true }
  detail = "The file will be read as {term.label.lower_ascii()}'s marks. "
    + "Those that are there now, and their ticks, will be erased."
  await erasing.agrees("Replace these marks?", detail, "Replace")
}
