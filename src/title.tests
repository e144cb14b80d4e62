import ./samples { holding }

test "a title's shares add up to exactly one" {
  thirds = [holding("cy", "1/3"), holding("ann", "1/3"), holding("bo", "1/3")]
  expect holdings(Title(thirds).owners) == [thirds[1], thirds[2], thirds[0]]
  expect Title([]) fails :shares_not_one
  expect Title(thirds[..2]) fails :shares_not_one
  expect Title([holding("ann", "1"), holding("bo", "1/{"9".repeat(200)}")]) fails :shares_not_one
}

test "an owner who is listed twice has both shares" {
  title = Title([holding("ann", "1/4"), holding("bo", "1/2"), holding("ann", "1/4")])
  expect holdings(title.owners) == [holding("ann", "1/2"), holding("bo", "1/2")]
}
