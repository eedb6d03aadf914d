import ./fixtures { row }

fn span(first: Str, second: Str) -> (Int, Int)? {
  found = find(row(first), row(second))
  expect find(row(second), row(first))
    == found.map(shift => Shift { ..shift, offset: -shift.offset })
  found.map(shift => (shift.start, shift.end))
}

test "an extra cell or a dropped one shifts the rest of the row" {
  expect span("Hall,Ann,Wife,34,Kent,", "Hall,Ann,,Wife,34,Kent") == (2, 6)
  expect span("Hall,Ann,Wife,34,Kent", "Hall,Wife,34,Kent,") == (1, 5)
  expect span("Hall,Ann,Wife,34,,", "Hall,,,Ann,Wife,34") == (1, 6)
}

test "a shift ends where the volunteer got back in step" {
  expect span("Ann,Wife,34,,Kent", "Ann,,Wife,34,Kent") == (1, 4)
}

test "one value in the blank column beside its own is a shift" {
  expect span("Ann,,34,Kent", "Ann,34,,Kent") == (1, 3)
}

test "a misspelling doesn't split a shift" {
  expect span(
    "Ann,Wife,F,34,Kent,",
    each("Ann,,Wlfe,F,34,Kent", "Ann,,Wife,F,34,Keut", "Ann,,Wife,M,34,Kent"),
  ) == (1, 6)
}

test "a shift carries on through neighbors that read the same" {
  expect span("Al,Head,Farmer,Ohio,Ohio,Ohio,", "Al,,Head,Farmer,Ohio,Ohio,Ohio") == (1, 7)
  expect span("Jo,Son,Clerk,Ohio,Ohio,Ohio,", "Jo,Son,,Clerk,Ohio,Ohio,Ohio") == (2, 7)
}

test "other disagreements aren't shifts" {
  expect span("Ann,Kent,Kent,Kent", "Amy,Kent,Kent,Kent") is none
  expect span("Thomas,James,34", "James,Thomas,34") is none
  expect span("Yes,Yes,Yes,No", "No,Yes,Yes,Yes") is none
  expect span("Ann,?,?,", "Ann,,?,?") is none
}
