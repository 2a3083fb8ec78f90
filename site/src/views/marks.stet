// The screen on which both terms' marks are entered.
import icons { Icon }
import ../desk
import ../screens
import ./term_card { TermCard }
import ./wording

pub view MarksScreen() {
  <div class="intro">
    <hgroup>
      <h2>"Paste two terms of marks"</h2>
      <p>
        "Copy three columns from your spreadsheet: the name, the total, and the subtotal on the questions that both exams share. They stay in this browser."
      </p>
    </hgroup>
    <label>
      "Shared questions out of"
      <input
        inputmode="numeric"
        value={desk.evidence.shared_marks}
        on.change={desk.set_shared_marks(value)}
      />
    </label>
  </div>
  <div class="terms">
    <TermCard term={:last}><SubtotalsQuestion/><LastTable/></TermCard>
    <TermCard term={:this}/>
  </div>
  <div class="row">
    if not desk.obstacles.is_empty() {
      <p class="alert warning obstacle" role="status">{wording.obstacles(desk.obstacles)}</p>
    }
    <button class="primary end" on.click={screens.show(:curve)}>
      "Shape the curve" <Icon name={icons.arrow_right}/>
    </button>
  </div>
}

view SubtotalsQuestion() {
  answer = desk.evidence.last_subtotals

  if answer == :not_asked { return }

  <div class="alert same-questions" class.warning={answer == :waiting}>
    <label>
      <input
        type="checkbox"
        checked={answer == :given}
        on.change={desk.confirm_subtotals(checked)}
      />
      "These subtotals are on the questions that the new exam shares"
    </label>
    <small>
      "If they aren't, paste last term's marks again with subtotals that are, and then tick this."
    </small>
  </div>
}

view LastTable() {
  <label>
    "Last term's conversion"
    <textarea
      aria-label="Last term's conversion"
      on.paste={event.stop_propagation()}
      placeholder="Plain percentages"
      spellcheck="false"
      value={desk.evidence.standard.text()}
      on.input={desk.set_last_table(value)}
    ></textarea>
    <small>
      "If last term's scores weren't percentages, paste its marks and scores. A few lines will do, such as “33, 50” for the pass mark."
    </small>
  </label>
  if last_cuts() is some(cuts) {
    <small class="muted last-cuts">"So last term had {cuts}."</small>
  }
}

// This reads the table back, so that a slip such as swapped columns is seen.
fn last_cuts() -> Text? {
  curve = desk.evidence.last_curve() catch _ { return none }
  cuts = desk.levels.all[1..].map(level => {
    if level.cut_mark(curve) is some(mark) {
      "{level.name} from mark {mark}"
    } else {
      "no {level.name}"
    }
  })

  cuts.join(", ")
}
