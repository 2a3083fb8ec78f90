import random
import ./estimate { Term }
import ./example
import ./helpers { advice_in, by_question, set_use }
import ./moving_on { next_term }
import ./sheet { Sheet }

// These figures come from a separate program, which inverts the blurred percentiles by bisection.
test "the example's estimate agrees with another way of working it out" {
  estimate = advice_in(example.workbook().evidence).estimate
  for (mark, expected) in [(10, 14.6), (23, 29.6), (30, 37.6), (45, 51.4), (60, 60.0)] {
    expect (estimate.equivalents[mark].best - expected).abs() < 0.1
  }

  expect (estimate.harder_by.best - 11.57).abs() < 0.1
  expect estimate.thin.map(stretch => stretch.text()) == ["0–12", "47–60"]
}

test "absent learners make no difference to the estimate, but a real zero does" {
  var evidence = example.workbook().evidence
  before = advice_in(evidence)
  term = each(Term.last, Term.this)
  marks = evidence.sheet(term).pasted + "A, absent\nB,,\nC,-,-\nD,0,\nE,0,0\n"
  evidence.edit_marks(term, marks)
  expect advice_in(evidence) == before
  evidence.sheet(term).set_tick(:total, "E", true)
  expect advice_in(evidence) != before
}

test "a table that can't be read isn't replaced by percentages" {
  evidence = Evidence { ..example.workbook().evidence, standard: :typed("99, 50") }
  expect advice_from(evidence) is none and obstacles_in(evidence) == [:bad_last_table(:bad_row(1))]
}

test "unconfirmed subtotals don't hide a slip in last term's table" {
  evidence = Evidence { ..next_term(example.workbook()).evidence, standard: :typed("99, 50") }
  expect obstacles_in(evidence) == [:unconfirmed_subtotals, :bad_last_table(:bad_row(1))]
}

// Returns a class's marks on questions 1 to 4, in any order of columns, and then the same class
// with the subtotals that a teacher would add up by hand. Question n is out of n + 2.
fn invented_class(edit rng: random.Rng, prefix: Str, used: [Int]) -> (Text, Text) {
  var order: List<Int> = [1, 2, 3, 4]
  rng.shuffle(edit order)
  var sheet = "Name,{order.map(it => "{prefix}{it}").join(",")},Total\n", by_hand = ""
  for learner in 0..12 + rng.below(12) {
    total = 5 + rng.below(56)
    var cells = List<Text>(), subtotal: Int? = 0
    for question in order {
      is_proper = rng.below(15) > 0
      mark = rng.below(question + 3)
      cells.push(
        if is_proper { "{mark}" } else { ["", "abs", "1.5", "{question + 3}"][rng.below(4)] }
      )
      if used.has(question) {
        subtotal = if is_proper { subtotal.map(it => it + mark) } else { none }
      }
    }

    sheet.add("L{learner},{cells.join(",")},{total}\n")
    by_hand.add(
      "L{learner},{total},{if subtotal is some(sum) and sum <= total { "{sum}" } else { "" }}\n"
    )
  }

  (sheet, by_hand)
}

test "the estimate is what it would be from subtotals added up by hand, and no total changes" (
  seed: Int,
) {
  set_time_limit(120s)
  var rng = random.new(seed)
  used: List<Int> = [1, 2, 3, 4].filter(_ => rng.below(3) > 0)
  (last, last_by_hand) = invented_class(edit rng, "", used)
  (this, this_by_hand) = invented_class(edit rng, "Q", used)
  var evidence = by_question(last, this, "1,Q1,3\n2,Q2,4\n3,Q3,5\n4,Q4,6")
  for line in 1..=4 { set_use(edit evidence, line, used.has(line)) }
  by_hand = Evidence {
    last: Sheet("", 60, last_by_hand),
    this: Sheet("", 60, this_by_hand),
    shared_marks: max(1, used.sum(question => question + 2)),
  }

  expect advice_from(evidence) == advice_from(by_hand)
  expect (advice_from(evidence) is none) == not obstacles_in(evidence).is_empty()
  for term in Term.all {
    expect evidence.learners(term).map(it => it.entry.mark())
      == by_hand.learners(term).map(it => it.entry.mark())
  }
}

test "questions that come to more than the exam give no estimate, however many marks that is" {
  sheet = "Name,Total,A,B\nAnn,34,1,2"
  evidence = by_question(sheet, sheet, "A,A,{each(56, 600, 4_000_000_000)}\nB,B,5")
  expect advice_from(evidence) is none
    and obstacles_in(evidence) == [:no_estimate(:shared_over_total(:last))]
}
