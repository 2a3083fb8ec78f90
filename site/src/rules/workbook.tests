import random
import ./example
import ./helpers { curve_of, usual_paper }

fn advice_in(evidence: Evidence) -> Advice { evidence.advice() else panic("there's no estimate") }

// These figures come from a separate program, which inverts the blurred percentiles by bisection.
test "the example's estimate agrees with another way of working it out" {
  estimate = advice_in(example.workbook().evidence).estimate
  for (mark, expected) in [(10, 14.6), (23, 29.6), (30, 37.6), (45, 51.4), (60, 60.0)] {
    expect (estimate.equivalents[mark].best - expected).abs() < 0.1
  }

  expect (estimate.harder_by.best - 11.57).abs() < 0.1
  expect estimate.thin.map(stretch => stretch.text()) == ["0–12", "47–60"]
}

test "absent learners make no difference to the estimate, but a real zero does" {
  var evidence = example.workbook().evidence
  before = advice_in(evidence)
  term = each(Term.last, Term.this)
  evidence.sheet(term).pasted += "A, absent\nB,,\nC,-,-\nD,0,\nE,0,0\n"
  expect advice_in(evidence) == before
  evidence.sheet(term).real_zeros = ["E"]
  expect advice_in(evidence) != before
}

test "a table that can't be read isn't replaced by percentages" {
  evidence = Evidence { ..example.workbook().evidence, standard: :typed("99, 50") }
  expect evidence.advice() is none and evidence.obstacles() == [:bad_last_table(:bad_row(1))]
}

test "next term is held to this term's conversion" {
  drawn = curve_of([(0, 0), (24, 50), (60, 100)])
  var next = Workbook { ..example.workbook(), drawn }.next_term()
  expect next.evidence.title(:last) == "Spring B1" and next.curve() == Curve.percentages(60)
  next.evidence.this.pasted = next.evidence.last.pasted
  next.evidence.confirm_subtotals(true)
  advice = advice_in(next.evidence)
  expect List.filled_by(61, mark => advice.fair_score(mark).best) == drawn.scores()
}

test "unconfirmed subtotals don't hide a slip in last term's table" {
  evidence = Evidence { ..example.workbook().next_term().evidence, standard: :typed("99, 50") }
  expect evidence.obstacles() == [:unconfirmed_subtotals, :bad_last_table(:bad_row(1))]
}

fn learners_of(sheet: Sheet) -> List<Learner> {
  sheet.learners(usual_paper, :one_subtotal, QuestionList(""), :this)
}

// The lines on which a 0 counts, once `name` has been ticked and the marks changed to each edit.
// Both ticks have the same rules, so this tries each.
fn zeros_after(text: Str, name: Str, edits: [Str]) -> List<Int> {
  zero = each(Zero.total, Zero.subtotal)
  var sheet = Sheet("", 60, with_only(zero, text))
  sheet.set_tick(zero, name, true)
  for edited in edits { sheet.edit_marks(with_only(zero, edited), :one_subtotal) }
  learners_of(sheet).filter(it => it.entry.counts(zero)).map(it => it.line)
}

// For the subtotal's tick, each total of 0 becomes 7.
fn with_only(zero: Zero, text: Str) -> Text {
  if zero == :total { text } else { text.replace(",0,", ",7,").replace(", 0,", ", 7,") }
}

test "a tick stays with its row while other rows are mended, added and removed" {
  edits = ["Al,9,1\nDi,0,0", "\nAl,9,1\nDi,3,1\nDi,0,0", "Di,3,1\nDi, 0, 0\nEd,0,0"]
  expect [1, 2, 3].map(count => zeros_after("Al,99,1\nDi,0,0", "Di", edits[..count]))
    == [[2], [4], [2]]
}

test "a tick doesn't outlive its row, or pass to another class" {
  class = "Di,0,0\nAl,9,1\nBo,8,1"
  expect zeros_after(class, "Di", []) == [1]
  expect zeros_after(class, "Di", [each("", "Al,9,1\nBo,8,1", "Di,,\nAl,9,1\nBo,8,1"), class])
    .is_empty()
  expect zeros_after(class, "Di", [each("Di,0,0\nCy,9,1\nEd,8,1", "Di,0,0")]).is_empty()
  expect zeros_after("Di,0,0", "Di", [class]).is_empty()
}

test "a tick doesn't pass to a namesake when the rows are numbered afresh" {
  expect zeros_after("Di,0,0\nDi,0,", "Di", ["Di,0,"]).is_empty()
  expect zeros_after("Di,0,0\nDi,0,0", "Di", ["Di,0,0"]).is_empty()
  expect zeros_after("Di,0,0", "Di", ["Di,0,0\nDi,0,0"]).is_empty()
  expect zeros_after("Di,3,1\nDi,0,0\nDi,0,", "Di (2)", ["Di,0,0\nDi,0,"]) == [1]
}

test "summary rows that come, change and go don't cost a learner their tick" {
  edits = [
    "Di,0,0\nAl,9,1\nMean,5,1\nSum,9,1", "Di,0,0\nAl,8,1\nMean,4,1\nSum,8,1", "Di,0,0\nAl,8,1",
  ]
  expect zeros_after("Di,0,0\nAl,9,1", "Di", edits) == [1]
}

test "a tick for one kind of 0 doesn't pass to the other" {
  (zero, row, changed) = each((Zero.total, "Di,0,0", "Di,7,0"), (Zero.subtotal, "Di,7,0", "Di,0,0"))
  var sheet = Sheet("", 60, row)
  sheet.set_tick(zero, "Di", true)
  sheet.edit_marks(changed, :one_subtotal)
  expect learners_of(sheet)[0].entry is :sat(7, :waiting) | :unconfirmed_zero
}

test "a subtotal's tick outlasts a slip in what the exam is out of" {
  var sheet = Sheet("", 60, "Nia,28,0")
  sheet.set_tick(:subtotal, "Nia", true)
  sheet.full_marks = 6
  sheet.edit_marks("Nia,28,0\nAl,9,1", :one_subtotal)
  expect learners_of(sheet)[0].entry == :sat(28, :counted(0))
}

fn by_question(last: Str, this: Str, list: Str) -> Evidence {
  Evidence {
    last: Sheet("", 60, last),
    this: Sheet("", 60, this),
    mode: :by_question,
    questions: QuestionList(list),
  }
}

fn set_use(edit evidence: Evidence, line: Size, is_used: Bool) {
  question = copy evidence.questions.all()[line - 1]
  evidence.questions.set_use(question, is_used)
}

// Returns a class's marks on questions 1 to 4, in any order of columns, and then the same class
// with the subtotals that a teacher would add up by hand. Question n is out of n + 2.
fn invented_class(edit rng: random.Rng, prefix: Str, used: [Int]) -> (Text, Text) {
  var order: List<Int> = [1, 2, 3, 4]
  rng.shuffle(edit order)
  var sheet = "Name,{order.map(it => "{prefix}{it}").join(",")},Total\n", by_hand = ""
  for learner in 0..12 + rng.below(12) {
    total = 5 + rng.below(56)
    var cells = List<Text>(), subtotal: Int? = 0
    for question in order {
      is_proper = rng.below(15) > 0
      mark = rng.below(question + 3)
      cells.push(
        if is_proper { "{mark}" } else { ["", "abs", "1.5", "{question + 3}"][rng.below(4)] }
      )
      if used.has(question) {
        subtotal = if is_proper { subtotal.map(it => it + mark) } else { none }
      }
    }

    sheet.add("L{learner},{cells.join(",")},{total}\n")
    by_hand.add(
      "L{learner},{total},{if subtotal is some(sum) and sum <= total { "{sum}" } else { "" }}\n"
    )
  }

  (sheet, by_hand)
}

test "the estimate is what it would be from subtotals added up by hand, and no total changes" (
  seed: Int,
) {
  set_time_limit(120s)
  var rng = random.new(seed)
  used: List<Int> = [1, 2, 3, 4].filter(_ => rng.below(3) > 0)
  (last, last_by_hand) = invented_class(edit rng, "", used)
  (this, this_by_hand) = invented_class(edit rng, "Q", used)
  var evidence = by_question(last, this, "1,Q1,3\n2,Q2,4\n3,Q3,5\n4,Q4,6")
  for line in 1..=4 { set_use(edit evidence, line, used.has(line)) }
  by_hand = Evidence {
    last: Sheet("", 60, last_by_hand),
    this: Sheet("", 60, this_by_hand),
    shared_marks: max(1, used.sum(question => question + 2)),
  }

  expect evidence.advice() == by_hand.advice()
  expect (evidence.advice() is none) == not evidence.obstacles().is_empty()
  for term in Term.all {
    expect evidence.learners(term).map(it => it.entry.mark())
      == by_hand.learners(term).map(it => it.entry.mark())
  }
}

test "questions that come to more than the exam give no estimate, however many marks that is" {
  sheet = "Name,Total,A,B\nAnn,34,1,2"
  evidence = by_question(sheet, sheet, "A,A,{each(56, 600, 4_000_000_000)}\nB,B,5")
  expect evidence.advice() is none
    and evidence.obstacles() == [:no_estimate(:shared_over_total(:last))]
}

test "question by question, both kinds of tick outlast other rows' edits, whatever is in use" {
  class = "Name,A,B,Total\nNia,0,3,28\nOz,0,0,0\n"
  var evidence = by_question("", class, "A,A,5\nB,B,5")
  evidence.this.set_tick(:subtotal, "Nia", true)
  evidence.this.set_tick(:total, "Oz", true)
  set_use(edit evidence, 2, each(true, false))
  evidence.edit_marks(:this, class + "Al,1,1,9")
  set_use(edit evidence, 2, false)
  expect evidence.learners(:this)[..2].map(it => it.entry)
    == [:sat(28, :counted(0)), :sat(0, :counted(0))]
  evidence.edit_marks(:this, class.replace("0,3", "0,4") + "Al,1,1,9")
  expect evidence.learners(:this)[0].entry == :sat(28, :waiting)
}

test "editing the list or switching clears both terms' ticks on subtotals, but not on totals" {
  class = "Name,Total,Shared,A\nNia,28,0,0\nOz,0,0,0"
  var evidence = by_question(class, class, "A,A,5")
  for term in Term.all {
    evidence.sheet(term).set_tick(:subtotal, "Nia", true)
    evidence.sheet(term).set_tick(:total, "Oz", true)
  }

  evidence.choose(:by_question)
  expect evidence.group(:last).scripts.size == 2
  if each(true, false) { evidence.edit_questions("A,A,6") } else { evidence.choose(:one_subtotal) }
  for term in Term.all {
    expect evidence.learners(term).map(it => it.entry) == [:sat(28, :waiting), :sat(0, :counted(0))]
  }
}

test "an average covers those who shape the estimate and have a proper mark for that question" {
  rows =
    "Al,9,1,4\nBo,9,3,\nCy,9,2,6\nDi,9,,0\nEd,9,0,0\nFlo,1,5,0\nGus,abs,0,0\nHal,99,5,0\nMean,9,5,0"
  var evidence = by_question("Name,Total,A,B\n{rows}", "Name,Total,B,A\nIda,9,,1", "A,A,5\nB,B,5")
  set_use(edit evidence, 2, false)
  expect evidence.findings().map(it => (it.last, it.this))
    == [(some(40.0), some(20.0)), (some(80.0), none)]
}
