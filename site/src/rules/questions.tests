// What's wrong with each faulty line, by its number.
fn faults_in(text: Str) -> List<(Int, List<LineFault>)> {
  last = Layout.of("Name,Total,Q1,Q2,7,Essay,essay,", :by_question)
  this = Layout.of("First name,Surname,Q2,Q3,Q10,Écoute,Mark", :by_question)
  faulty_lines(QuestionList(text).all(), last, this).map(it => (it.question.line, it.faults))
}

test "headings match whole, whatever their capitals and outer spaces, and may be numbers" {
  expect faults_in("Q1, Q2, 5\n\n q2 \tq10\t10\n7; ÉCOUTE ;3.0;").is_empty()
  expect faults_in("Q1, {each("Q1", "Q", "Q 2", "2", "")}, 5") == [(1, [:heading(:this, :missing)])]
}

test "each kind of faulty heading is named, with its line and its term" {
  lines = "Q1,Q2,5\nQ3,Q3,5\n\nEssay,Surname,5\nTotal,Mark,5\nq1,Q10,5\nQ2,Q10,5\n,Écoute,5"
  expect faults_in(lines) == [
    (2, [:heading(:last, :missing)]),
    (4, [:heading(:last, :twice), :heading(:this, :name)]),
    (5, [:heading(:last, :total), :heading(:this, :total)]),
    (6, [:heading(:last, :listed(1))]),
    (7, [:heading(:this, :listed(6))]),
    (8, [:heading(:last, :missing)]),
  ]
}

test "a question has to be out of a whole number above 0" {
  rest = each("", ",", ",0", ",-5", ",2.5", ",2,5", ",five", ",absent", ",5,Essay")
  expect faults_in("Q1,Q2{rest}") == [(1, [:bad_out_of])]
}

test "a question stays out of use while its two headings stay listed" {
  var list = QuestionList("Q1,Q2,5\nQ2,Q3,4")
  expect list.full_marks() == 9
  list.set_use(list.all()[1], false)
  for text in ["Q1,Q2,5\nQ2,Q3,", "Q1,Q2,5\n q2 ,q3,6", "Q2,Q3,6\nQ1,Q2,5"] {
    list.edit_text(text)
    expect list.used().map(it => it.last) == ["Q1"] and list.full_marks() == 5
  }

  list.edit_text(each("Q1,Q2,5", "Q1,Q3,5\nQ2,Q2,4"))
  list.edit_text("Q1,Q2,5\nQ2,Q3,4")
  expect list.used().size == 2
}

test "any text can be read as a list" (text: Text) {
  expect faults_in(text).size <= QuestionList(text).all().size
}
