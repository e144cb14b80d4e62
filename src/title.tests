import ./samples { charge, fraction, halves, holding, sale }

test "a title's shares add up to exactly one" {
  thirds = [holding("cy", "1/3"), holding("ann", "1/3"), holding("bo", "1/3")]
  expect holdings(Title(thirds).owners) == [thirds[1], thirds[2], thirds[0]]
  expect Title([]) fails :shares_not_one
  expect Title(thirds[..2]) fails :shares_not_one
  expect Title([holding("ann", "1"), holding("bo", "1/{"9".repeat(200)}")]) fails :shares_not_one
}

test "an owner who is listed twice has both shares" {
  title = Title([holding("ann", "1/4"), holding("bo", "1/2"), holding("ann", "1/4")])
  expect holdings(title.owners) == [holding("ann", "1/2"), holding("bo", "1/2")]
}

test "a first registration has at most 2,000 owners, and shares that aren't too fine" {
  set_time_limit(120s)
  owners = List.filled_by(2_001, n => holding("o{n}", "1/2001"))
  expect Title(owners) fails :title_too_large
  expect Title([holding("ann", "1/{"9".repeat(300)}")]) fails :title_too_large
  expect Title([holding("ann", "1/{"9".repeat(299)}")]) fails :shares_not_one
}

test "a sale that would make a burden too fine is refused, though the owners' shares would fit" {
  charged = charge("ann", "1/1{"0".repeat(298)}").applied_to(halves(), 2)
  expect sale("ann", "cy", "1/9999991").applied_to(halves(), 2) succeeds
  expect sale("ann", "cy", "1/9999991").applied_to(charged, 3) fails :title_too_large
}

test "a saved title is read back only if it adds up, and its charges are secured" {
  charged = charge("ann", "1/2").applied_to(halves(), 2)
  saved = charged.stand_in()
  expect Title.from_stand_in(saved) == charged

  for owners in [
    Split.sole("ann", fraction("1/2")),
    Split.sole("bo", fraction("1")),
    Split.sole("ann", fraction("1/3")).adding("bo", fraction("2/3")),
  ] {
    expect Title.from_stand_in(SavedTitle { ..saved, owners }) is none
  }

  var shrunk = copy saved
  shrunk.charges[2].burden = Split.sole("ann", fraction("1/3"))
  expect Title.from_stand_in(shrunk) is none
}
