import random
import ./samples { charge, halves, holding, move, release, sale, transfer }
import ./title { holdings }

test "a share is divided among several buyers" {
  division =
    transfer([move("ann", "cy", "1/6"), move("ann", "di", "1/6"), move("ann", "bo", "1/6")])
  expect holdings(division.applied_to(halves(), 2).owners)
    == [holding("bo", "2/3"), holding("cy", "1/6"), holding("di", "1/6")]
}

test "joint owners sell together" {
  whole = transfer([move("ann", "cy", "1/2"), move("bo", "cy", "1/2")])
  expect holdings(whole.applied_to(halves(), 2).owners) == [holding("cy", "1")]
}

test "nobody sells more than they own" {
  too_much = each(
    sale("cy", "ann", "1/100"),
    sale("ann", "cy", "500000000000000000000001/1000000000000000000000000"),
    transfer([move("ann", "cy", "1/3"), move("ann", "di", "1/3")]),
  )
  expect too_much.applied_to(halves(), 2) fails :share_not_held
}

test "nobody is both a seller and a buyer" {
  expect Moves.of([]) is none
  expect Moves.of([move("ann", "ann", "1/2")]) is none
  expect Moves.of([move("ann", "bo", "1/2"), move("bo", "cy", "1/2")]) is none
}

test "a share that's too fine is refused and not rounded, and the owner can still sell up" {
  sliver = "1/1{"0".repeat(298)}"
  fine = sale("ann", "cy", sliver).applied_to(halves(), 2)
  expect sale("ann", "cy", "1/9999991").applied_to(fine, 2) fails :title_too_large

  rest = "{holdings(fine.owners)[0].share}"
  expect holdings(sale("ann", "di", rest).applied_to(fine, 2).owners)
    == [holding("bo", "1/2"), holding("cy", sliver), holding("di", rest)]
}

// The title after these steps, which are entries 2 and up.
fn after(steps: [Step]) -> Title {
  var title = halves()
  for at, step in steps { title = step.applied_to(title, at + 2) }
  title
}

test "a charge follows its share through a sale and a division" {
  title = after([
    charge("ann", "1/2"),
    sale("ann", "cy", "1/2"),
    transfer([move("cy", "di", "1/6"), move("cy", "bo", "1/6")]),
  ])
  expect holdings(title.charges[2].burden)
    == [holding("bo", "1/6"), holding("cy", "1/6"), holding("di", "1/6")]
}

test "part of a holding carries its proportion of each charge" {
  title = after([charge("ann", "1/4"), charge("bo", "1/2"), sale("ann", "cy", "1/6")])
  expect holdings(title.charges[2].burden) == [holding("ann", "1/6"), holding("cy", "1/12")]
  expect holdings(title.charges[3].burden) == [holding("bo", "1/2")]
}

test "nobody charges more than they own" {
  expect after([charge("ann", "2/3")]) fails :share_not_held
  expect after([sale("ann", "cy", "1/2"), charge("ann", "1/9")]) fails :share_not_held
}

test "a release ends one charge, once" {
  expect after([charge("ann", "1/2"), charge("ann", "1/2"), release(2)]).charges.keys() == [3]
  expect after([charge("ann", "1/2"), release(2), release(2)]) fails :no_such_charge
}

test "a title has at most 100 charges in force" {
  full = List.filled(100, charge("ann", "1/2"))
  expect after(full + [charge("bo", "1/2")]) fails :title_too_large
  expect after(full + [release(2), charge("bo", "1/2")]).charges.size == 100
}

// Twenty heirs each own 1/20, and bear a part of 99 charges. That's 2,000 holdings and burdens.
fn full_title() -> Title {
  var title = Title([holding("ann", "1")])
  for number in 2..=100 { title = charge("ann", "1").applied_to(title, number) }
  transfer(List.filled_by(20, n => move("ann", "heir{n}", "1/20"))).applied_to(title, 101)
}

test "two owners of a full title can sell up to two buyers" {
  joint_sale = transfer([
    move("heir0", "cy", "1/40"),
    move("heir0", "di", "1/40"),
    move("heir1", "cy", "1/40"),
    move("heir1", "di", "1/40"),
  ])
  expect joint_sale.applied_to(full_title(), 102) succeeds
}

// Each seller parts with all or half of their share, to heirs who aren't selling or to newcomers.
// Everyone who is left bears every charge, so the title has room for just twenty.
test "a transfer is too large just when it would leave too many holdings and burdens" {
  set_time_limit(120s)
  full = full_title()
  var rng = random.new(1)
  for _ in 0..100 {
    var moves = List<Move>(), owners = Set.of(full.owners.units.keys())
    for seller in 0..=rng.below(4) {
      sells_up = rng.below(3) > 0
      for _ in 0..if sells_up { 2 } else { 1 } {
        buyer = "heir{18 + rng.below(6)}"
        moves.push(move("heir{seller}", buyer, "1/40"))
        owners.add(buyer)
      }

      if sells_up { owners.swap_remove("heir{seller}") }
    }

    rng.shuffle(edit moves)
    if owners.size <= 20 {
      expect Set.of(transfer(moves).applied_to(full, 102).owners.units.keys()) == owners
    } else {
      expect transfer(moves).applied_to(full, 102) fails :title_too_large
    }
  }
}
