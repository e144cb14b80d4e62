// Works out the title after each of a dealing's steps, before any of them is entered.
import ./step { Step }
import ./title { Misfit, Title }

// `titles` begins with the title after entry `last`, and has one more for each step that can be
// made. If a step can't be, `misfit` says why, and the later ones aren't tried.
pub type Chain {
  pub readonly last: Int,
  pub readonly steps: List<Step>,
  pub readonly titles: List<Title>,
  pub readonly misfit: Misfit?,
}
  claim 1 <= @titles.size <= @steps.size + 1
  claim (@misfit is none) == (@titles.size == @steps.size + 1)
  claim is_linked(@last, @steps, @titles)

  // Apart from the quotas, a step is refused only if it doesn't fit the title before it.
  claim @misfit is none | some(:title_too_large)
    or not @steps[@titles.size - 1].fits(@titles[@titles.size - 1])

// Whether each title is what its step leads to from the one before.
pub spec fn is_linked(last: Int, steps: [Step], titles: [Title]) -> Bool {
  every at in 1..titles.size {
    at <= steps.size
      and steps[at - 1].leads(titles[at - 1], last + at, titles[at])
      and steps[at - 1].keeps_charges(titles[at - 1], titles[at])
  }
}

pub fn Chain.new(last: Int, take start: Title, take steps: List<Step>) -> Chain {
  claim result.last == last and result.steps == old steps and identical(result.titles[0], old start)

  var titles: List<Title> = [start]
  for done in 0..steps.size {
    // It has the title that it began with, and one more for each step so far.
    invariant titles.size == done + 1 and identical(titles[0], old start)

    // Each step so far has led from one title to the next.
    invariant is_linked(last, steps, titles)

    next = steps[done].applied_to(titles[done], last + done + 1) catch misfit {
      return Chain { last, steps, titles, misfit }
    }

    titles.push(next)
  }

  Chain { last, steps, titles, misfit: none }
}

// How many of the steps can be made, which is also the position of one that can't.
pub fn Chain.made(self) -> Int { @titles.size - 1 }
