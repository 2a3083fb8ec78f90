type Line = Int where 0 <= it <= 90

test "marks are the example's for as long as any of its learners' marks are left" (
  kept: List<Line>,
) {
  learners =
    each(autumn, spring, winter, summer).lines()[1..].filter(line => not line.contains("absent"))
  left = kept.filter_map(at => learners.get(at).map(line => Text(line)))
  var evidence = Evidence {}
  text = "Name, Total, Shared\nAl, 9, 1\n{left.join("\n")}"
  if each(true, false) {
    evidence.last = Sheet("", 60, text)
  } else {
    evidence.this = Sheet("", 60, text)
  }

  expect is_in(evidence) == not left.is_empty()
}

test "a teacher's own marks aren't taken for the example's because of their headings" {
  expect not is_in(Evidence { this: Sheet("", 60, "{winter.lines()[0]}\nAl, absent") })
}
