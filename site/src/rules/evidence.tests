import ./helpers { by_question, set_use }

test "question by question, both kinds of tick outlast other rows' edits, whatever is in use" {
  class = "Name,A,B,Total\nNia,0,3,28\nOz,0,0,0\n"
  var evidence = by_question("", class, "A,A,5\nB,B,5")
  evidence.this.set_tick(:subtotal, "Nia", true)
  evidence.this.set_tick(:total, "Oz", true)
  set_use(edit evidence, 2, each(true, false))
  evidence.edit_marks(:this, class + "Al,1,1,9")
  set_use(edit evidence, 2, false)
  expect evidence.learners(:this)[..2].map(it => it.entry)
    == [:sat(28, :counted(0)), :sat(0, :counted(0))]
  evidence.edit_marks(:this, class.replace("0,3", "0,4") + "Al,1,1,9")
  expect evidence.learners(:this)[0].entry == :sat(28, :waiting)
}

test "editing the list or switching clears both terms' ticks on subtotals, but not on totals" {
  class = "Name,Total,Shared,A\nNia,28,0,0\nOz,0,0,0"
  var evidence = by_question(class, class, "A,A,5")
  for term in Term.all {
    evidence.sheet(term).set_tick(:subtotal, "Nia", true)
    evidence.sheet(term).set_tick(:total, "Oz", true)
  }

  evidence.choose(:by_question)
  expect evidence.group(:last).scripts.size == 2
  if each(true, false) { evidence.edit_questions("A,A,6") } else { evidence.choose(:one_subtotal) }
  for term in Term.all {
    expect evidence.learners(term).map(it => it.entry) == [:sat(28, :waiting), :sat(0, :counted(0))]
  }
}

test "an average covers those who shape the estimate and have a proper mark for that question" {
  rows =
    "Al,9,1,4\nBo,9,3,\nCy,9,2,6\nDi,9,,0\nEd,9,0,0\nFlo,1,5,0\nGus,abs,0,0\nHal,99,5,0\nMean,9,5,0"
  var evidence = by_question("Name,Total,A,B\n{rows}", "Name,Total,B,A\nIda,9,,1", "A,A,5\nB,B,5")
  set_use(edit evidence, 2, false)
  expect evidence.findings().map(it => (it.last, it.this))
    == [(some(40.0), some(20.0)), (some(80.0), none)]
}
