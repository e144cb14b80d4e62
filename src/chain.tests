import ./samples { charge, halves, holding, release, sale }
import ./title { holdings }

test "each step is made on the title that the one before left, under the next entry's number" {
  chain = Chain(6, halves(), [
    sale("ann", "cy", "1/2"),
    charge("cy", "1/4"),
    sale("cy", "di", "1/2"),
    release(8),
  ])
  expect chain.misfit is none and chain.made() == 4
  expect holdings(chain.titles[2].charges[8].burden) == [holding("cy", "1/4")]
  expect holdings(chain.titles[3].charges[8].burden) == [holding("di", "1/4")]
  expect chain.titles[4] == Title([holding("bo", "1/2"), holding("di", "1/2")])
}

test "a chain stops at the first step that doesn't fit" {
  sold = sale("ann", "cy", "1/2")
  chain = Chain(1, halves(), [sold, release(2), sold])
  expect chain.misfit == Misfit.no_such_charge and chain.made() == 1
}

test "a step can't pass a quota, even if the next would come back under it" {
  full = Chain(1, halves(), List.filled(100, charge("ann", "1/2"))).titles[100]
  over = Chain(101, full, [charge("bo", "1/2"), release(2)])
  expect over.misfit == Misfit.title_too_large and over.made() == 0
  expect Chain(101, full, [release(2), charge("bo", "1/2")]).misfit is none
}
