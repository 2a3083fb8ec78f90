// The screen on which both terms' marks are entered.
import icons { Icon }
import ../desk
import ../rules/mode { Mode }
import ../screens
import ./notices { SetAsideNotice }
import ./shared_questions { QuestionsCard }
import ./term_card { TermCard }
import ./wording

pub view MarksScreen() {
  live is_by_question = desk.evidence.mode == :by_question

  <div class="intro">
    <hgroup>
      <h2>"Paste two terms of marks"</h2>
      <p>
        if @is_by_question {
          "Copy your spreadsheet with its headings: the name, the total, and a column for each question. Then list the shared questions below. The marks stay in this browser."
        } else {
          "Copy three columns from your spreadsheet: the name, the total, and the subtotal on the questions that both exams share. They stay in this browser."
        }
      </p>
    </hgroup>
    <div class="row choices">
      if not @is_by_question {
        <label>
          "Shared questions out of"
          <input
            inputmode="numeric"
            value={desk.evidence.shared_marks}
            on.change={desk.set_shared_marks(value)}
          />
        </label>
      }
      <div class="segmented" role="group" aria-label="How the shared questions are given">
        for mode in Mode.all {
          <button aria-pressed={mode == desk.evidence.mode} on.click={desk.choose(mode)}>
            {mode.label}
          </button>
        }
      </div>
    </div>
  </div>
  <div class="terms">
    <TermCard term={:last}><SubtotalsQuestion/><LastTable/></TermCard>
    // The notice comes as the focus leaves a field. Here it has room, so it doesn't move a button
    // from under the click that took the focus away.
    <TermCard term={:this}><SetAsideNotice/></TermCard>
  </div>
  if @is_by_question { <QuestionsCard/> }
  <div class="row">
    if not desk.obstacles.is_empty() {
      <p class="alert warning obstacle" role="status">{wording.obstacles(desk.obstacles)}</p>
    }
    <button class="primary end" on.click={screens.show(:curve)}>
      "Shape the curve" <Icon name={icons.arrow_right}/>
    </button>
  </div>
}

view SubtotalsQuestion() {
  answer = desk.evidence.confirmation()

  if answer == :not_asked { return }

  <div class="alert same-questions" class.warning={answer == :waiting}>
    <label>
      <input
        type="checkbox"
        checked={answer == :given}
        on.change={desk.confirm_subtotals(checked)}
      />
      "These subtotals are on the questions that the new exam shares"
    </label>
    <small>
      "If they aren't, paste last term's marks again with subtotals that are, and then tick this."
    </small>
  </div>
}

view LastTable() {
  <label>
    "Last term's conversion"
    <textarea
      aria-label="Last term's conversion"
      on.paste={event.stop_propagation()}
      placeholder="Plain percentages"
      spellcheck="false"
      value={desk.evidence.standard.text()}
      on.input={desk.set_last_table(value)}
    ></textarea>
    <small>
      "If last term's scores weren't percentages, paste its marks and scores. A few lines will do, such as “33, 50” for the pass mark."
    </small>
  </label>
  if last_cuts() is some(cuts) {
    <small class="muted last-cuts">"So last term had {cuts}."</small>
  }
}

// This reads the table back, so that a slip such as swapped columns is seen.
fn last_cuts() -> Text? {
  curve = desk.evidence.last_curve() catch _ { return none }
  cuts = desk.levels.all[1..].map(level => {
    if level.cut_mark(curve) is some(mark) {
      "{level.name} from mark {mark}"
    } else {
      "no {level.name}"
    }
  })

  cuts.join(", ")
}
