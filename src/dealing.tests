import ./samples { halves, holding, move, sale, transfer }
import ./title { holdings }

test "a share is divided among several buyers" {
  division =
    transfer([move("ann", "cy", "1/6"), move("ann", "di", "1/6"), move("ann", "bo", "1/6")])
  expect holdings(division.applied_to(halves()).owners)
    == [holding("bo", "2/3"), holding("cy", "1/6"), holding("di", "1/6")]
}

test "joint owners sell together" {
  whole = transfer([move("ann", "cy", "1/2"), move("bo", "cy", "1/2")])
  expect holdings(whole.applied_to(halves()).owners) == [holding("cy", "1")]
}

test "nobody sells more than they own" {
  too_much = each(
    sale("cy", "ann", "1/100"),
    sale("ann", "cy", "500000000000000000000001/1000000000000000000000000"),
    transfer([move("ann", "cy", "1/3"), move("ann", "di", "1/3")]),
  )
  expect too_much.applied_to(halves()) fails :share_not_held
}

test "nobody is both a seller and a buyer" {
  expect Moves.of([]) is none
  expect Moves.of([move("ann", "ann", "1/2")]) is none
  expect Moves.of([move("ann", "bo", "1/2"), move("bo", "cy", "1/2")]) is none
}

test "a share that's too fine is refused and not rounded, and the owner can still sell up" {
  sliver = "1/1{"0".repeat(298)}"
  fine = sale("ann", "cy", sliver).applied_to(halves())
  expect sale("ann", "cy", "1/9999991").applied_to(fine) fails :title_too_large

  rest = "{holdings(fine.owners)[0].share}"
  expect holdings(sale("ann", "di", rest).applied_to(fine).owners)
    == [holding("bo", "1/2"), holding("cy", sliver), holding("di", rest)]
}
