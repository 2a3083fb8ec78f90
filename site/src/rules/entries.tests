import ./helpers { usual_paper }

fn entry(
  total: Str,
  shared: Str,
  is_zero_confirmed: Bool = false,
  is_zero_subtotal_confirmed: Bool = false,
) -> Entry {
  read_entry(
    read_cell(total),
    read_cell(shared),
    usual_paper,
    is_zero_confirmed,
    is_zero_subtotal_confirmed,
  )
}

test "whole marks are read, however a spreadsheet shows them" {
  expect entry(each("34", "34.0", "34,00", "034"), "12") == :sat(34, :counted(12))
  expect entry("60", "20") == :sat(60, :counted(20))
  expect entry("5", "0", is_zero_subtotal_confirmed: true) == :sat(5, :counted(0))
}

test "a blank subtotal isn't a subtotal of zero" { expect entry("34", "") == :sat(34, :blank) }

test "the usual ways of writing an absence are all absences" {
  expect entry(each("", "absent", "ABS", "Abs.", "-", "—", "#N/A"), each("", "abs", "0")) == :absent
  expect entry("0", "absent", is_zero_confirmed: each(true, false)) == :absent
}

test "every word for an absence is known, and a letter O isn't a zero" {
  for word in "Absent,abs,A,AB,DNS,DNA,No show,sick,ill,Excused,N/A,#N/A,na,X,-,–,—".split(',') {
    expect read_cell(word) == :absence
  }

  expect read_cell(each("O", "o", ".", ",", ".0", ",00", "+", "--", "?", "away")) == :other
}

test "a total of zero only counts once it's confirmed" {
  expect entry("0", each("", "0")) == :unconfirmed_zero
  expect entry("0", "0", is_zero_confirmed: true) == :sat(0, :counted(0))
}

test "a subtotal of zero waits, and neither tick stands in for the other" {
  expect entry("5", each("0", "0.0", "00", "-0"), is_zero_confirmed: each(true, false))
    == :sat(5, :waiting)
  expect entry("0", "0", is_zero_subtotal_confirmed: true) == :unconfirmed_zero
  expect entry("61", "0") == :unreadable(:total_too_high)
}

test "anything else is a fault, and not a guess" {
  expect entry(each("34.5", "3O", "-4", "55%", "1,000", "99999999999999999999"), "1")
    == :unreadable(:bad_total)
  expect entry("34", each("ten", "-1")) == :unreadable(:bad_subtotal)
  expect entry(each("", "abs"), "12") == :unreadable(:no_total)
  expect entry("34", "abs") == :unreadable(:partly_absent)
  expect entry("61", "12") == :unreadable(:total_too_high)
  expect entry("34", "21") == :unreadable(:subtotal_too_high)
  expect entry("11", "12") == :unreadable(:subtotal_over_total)
}
