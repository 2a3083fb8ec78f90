// The commands that move on to other terms, or start afresh.
import icons { Icon }
import widgets/menus
import ../desk
import ../rules/example
import ../rules/moving_on { next_term }
import ../rules/workbook { Workbook }
import ../screens
import ./erasing
import ./wording

pub view TermsMenu() {
  <menus.Menu class="ghost small">
    view label() { "Terms" <Icon name={icons.chevron_down}/> }
    <menus.MenuItem disabled={desk.learners.is_empty()} on.click={start_next_term()}>
      "Move on to next term"
    </menus.MenuItem>
    <menus.MenuItem on.click={start_empty()}>"Clear both terms"</menus.MenuItem>
    <menus.MenuItem on.click={load_example(example.workbook())}>"Load the example"</menus.MenuItem>
    <menus.MenuItem on.click={load_example(example.with_leak())}>
      "Load an example with a leaked question"
    </menus.MenuItem>
  </menus.Menu>
}

pub view ExampleNotice() {
  if example.is_in(desk.evidence) {
    <span class="badge warning">"Example marks"</span>
    <button class="small" on.click={start_empty()}>
      <Icon name={icons.clipboard_paste}/>"Paste your own"
    </button>
  }
}

action start_next_term() {
  skip if running

  detail =
    handover() + " The marks from {wording.last_term(desk.evidence)} are erased." + list_warning()
  if await erasing.agrees("Move on to next term?", detail, "Move on") {
    desk.open(next_term(desk.workbook))
    screens.show(:marks)
  }
}

fn handover() -> Text {
  drawn =
    desk.workbook.set_aside() else return "This term's marks and conversion become last term's."
  "Your curve for an exam out of {drawn.full_marks()} will be erased, and plain percentages will become the standard. "
    + "To keep it, cancel, and change this term's exam back to {drawn.full_marks()}. "
    + "If you move on, this term's marks become last term's."
}

action start_empty() {
  skip if running

  if await may_erase("Both terms' marks and your curve will be erased. Your levels are kept.") {
    desk.open(Workbook { levels: desk.levels })
    screens.show(:marks)
  }
}

action load_example(chosen: Workbook) {
  skip if running

  if await may_erase("The example will replace both terms' marks and your curve.") {
    desk.open(Workbook { ..chosen, levels: desk.levels })
    screens.show(:curve)
  }
}

// There's no need to ask if none of it is the teacher's own. Her levels are kept either way.
fn may_erase(detail: Text) -> Bool {
  is_untouched = [example.workbook(), example.with_leak(), Workbook {}].any(
    it => Workbook { ..it, levels: desk.levels } == desk.workbook
  )
  is_untouched or await erasing.agrees("Erase this work?", detail + list_warning(), "Erase")
}

fn list_warning() -> Str {
  if desk.evidence.questions.text.is_blank() {
    ""
  } else {
    " Your list of shared questions is erased too."
  }
}
