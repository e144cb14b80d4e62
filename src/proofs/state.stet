// The inductions behind `is_replayed` and `enter_chain`.
part of state

// What `enter_chain` was asked to do.
data Entering { parcel_id: Text, application: Int, chain: Chain, registrar: Text, at: Moment }

// Whether the only difference is that the first `done` steps have been entered.
spec fn Entering.takes(self, before: State, after: State, done: Int) -> Bool {
  identical(after.applications, before.applications)
    and identical(after.revisions, before.revisions)
    and after.parcels.has_same_origin(before.parcels)
    and after.entries.has_same_origin(before.entries)
    and after.titles.has_same_origin(before.titles)
    and after.ever_held.has_same_origin(before.ever_held)
    and (every key: (Text, Text) {
      before.ever_held.row(key) is none or after.ever_held.row(key) is not none
    })
    and (every id: Text {
      if id == @parcel_id and done > 0 {
        before.parcels.row(id) is some(was)
          and after.parcels.row(id) is some(later)
          and later.changed_at == @at
          and later.last_entry == @chain.last + done
          and later.last_application == was.last_application
      } else {
        identical(after.parcels.row(id), before.parcels.row(id))
      }
    })
    and every id: Text {
      every number: Int {
        if id == @parcel_id and @chain.last < number <= @chain.last + done {
          before.entries.row((id, number)) is none
            and before.titles.row((id, number)) is none
            and @is_entered(after, number)
        } else {
          identical(after.entries.row((id, number)), before.entries.row((id, number)))
            and identical(after.titles.row((id, number)), before.titles.row((id, number)))
        }
      }
    }
}

spec fn Entering.is_entered(self, state: State, number: Int) -> Bool {
  (step, steps) = (number - @chain.last, @chain.steps.size)
  1 <= step <= steps
    and step < @chain.titles.size
    and state.titles.row((@parcel_id, number)) is some(title)
    and identical(title, @chain.titles[step])
    and state.entries.row((@parcel_id, number)) is some(entry)
    and entry.at == @at
    and entry.registrar == @registrar
    and entry.act is :recording(recording)
    and recording.application == @application
    and identical(recording.dealing, @chain.steps[step - 1])
    and if steps == 1 {
      recording.step is none and recording.steps is none
    } else {
      recording.step == step and recording.steps == steps
    }
}

// These are the parts of `State.rules` that take more than a look at each new row.
spec fn Entering.keeps_promises(self, before: State, after: State) -> Bool {
  titles_follow_steps(before, after)
    and (every number: Int {
      if before.entries.row((@parcel_id, number)) is none
          and after.entries.row((@parcel_id, number)) is some(entry) {
        entry.act is :recording(recording)
          and keeps_charges_at(after.titles, @parcel_id, number, recording.dealing)
          and (not before.is_valid() or is_in_order(after, @parcel_id, number))
      }
    })
    and (not before.is_valid() or after.is_valid())
    and if before.is_valid() and is_replayed(before.entries, before.titles) {
      is_replayed(after.entries, after.titles)
    }
}

spec fn follows_last(state: State, id: Str, number: Int) -> Bool {
  state.entries.row((id, number))?.act is some(:recording(recording))
    and number > Int.min_value()
    and state.titles.row((id, number - 1)) is some(was)
    and state.titles.row((id, number)) is some(later)
    and is_made_on(was, number, recording.dealing, later)
    and keeps_charges_at(state.titles, id, number, recording.dealing)
}

spec fn keeps_charges_at(titles: Titles, id: Str, number: Int, step: Step) -> Bool {
  opaque
  number > Int.min_value()
    and titles.row((id, number - 1)) is some(was)
    and titles.row((id, number)) is some(later)
    and step.keeps_charges(was, later)
}

spec fn is_in_order(state: State, id: Str, number: Int) -> Bool {
  number > 1
    and state.entries.row((id, number - 1)) is some(previous)
    and state.entries.row((id, number)) is some(entry)
    and previous.at <= entry.at
}

spec fn Entering.is_done(self, before: State, after: State) -> Bool {
  @chain.misfit is none
    and @chain.steps.size > 0
    and @chain.last == before.last_entry(@parcel_id)
    and before.titles.row((@parcel_id, @chain.last)) is some(saved)
    and @chain.titles[0] == saved
    and before.parcels.row(@parcel_id) is some(parcel)
    and parcel.changed_at <= @at
    and @takes(before, after, @chain.steps.size)
}

proof fn entering_keeps_promises(made: Entering, before: State, after: State) {
  require made.is_done(before, after)
  claim made.keeps_promises(before, after)

  prove every number: Int {
    if made.chain.last < number <= made.chain.last + made.chain.steps.size {
      follows_last(after, made.parcel_id, number)
        and (not before.is_valid() or is_in_order(after, made.parcel_id, number))
    }
  } by {
    step_follows_last(made, before, after, number)
  }

  if before.is_valid() {
    entering_stays_valid(made, before, after)
    next_titles_stay_replayed(before, after)
  }
}

proof fn step_follows_last(made: Entering, before: State, after: State, number: Int) {
  require made.is_done(before, after)
  require made.chain.last < number <= made.chain.last + made.chain.steps.size
  claim follows_last(after, made.parcel_id, number)
  claim if before.is_valid() { is_in_order(after, made.parcel_id, number) }

  at = number - made.chain.last
  (step, start, title) =
    (made.chain.steps[at - 1], made.chain.titles[at - 1], made.chain.titles[at])
  prove made.is_entered(after, number)
  prove at == 1 or made.is_entered(after, number - 1)
  if after.titles.row((made.parcel_id, number - 1)) is some(was) {
    equal_title_will_do(start, was, number, step, title)
  }
}

proof fn equal_title_will_do(start: Title, was: Title, number: Int, step: Step, later: Title) {
  require start == was, step.leads(start, number, later), step.keeps_charges(start, later)
  claim is_made_on(was, number, step, later) and step.keeps_charges(was, later)
}

proof fn entering_stays_valid(made: Entering, before: State, after: State) {
  require made.is_done(before, after), before.is_valid()
  claim after.is_valid()
}

proof fn resumes(entries: Entries, titles: Titles, parcel_id: Str, replay: Replay) {
  require is_replayed(entries, titles), replay.saved == titles.row((parcel_id, replay.start))

  spec earlier = history(entries, parcel_id, replay.start)
  claim earlier.size == replay.start
  claim replays_to(earlier + replay.acts, replay.through, replay.title)

  whole_replay.equal_title_replays(
    earlier,
    replay.start,
    titles.row((parcel_id, replay.start)),
    replay.saved,
  )
  whole_replay.resuming_is_replaying(
    earlier, replay.saved, replay.acts, replay.through, replay.title,
  )
}

proof fn history_is_prefix(entries: Entries, parcel_id: Str, shorter: Int, longer: Int) {
  require 0 <= shorter <= longer <= Int.max_value()
  decreases longer
  claim history(entries, parcel_id, shorter).is_prefix_of(history(entries, parcel_id, longer))

  if shorter < longer { history_is_prefix(entries, parcel_id, shorter, longer - 1) }
}

// Whether the change leaves each entry and title alone, or adds both, after the parcel's last.
spec fn adds_next_titles(before: State, after: State) -> Bool {
  every id: Text {
    every number: Int { adds_next_title(before, after, id, number) }
  }
}

spec fn adds_next_title(before: State, after: State, id: Str, number: Int) -> Bool {
  key = (id, number)
  (identical(after.entries.row(key), before.entries.row(key))
      and identical(after.titles.row(key), before.titles.row(key)))
    or (number > before.last_entry(id) and is_next_step(after, id, number))
    or (number - 1 == before.last_entry(id)
      and after.entries.row(key) is some(entry)
      and after.titles.row(key) is some(title)
      and amends_only_through([entry.act], before.last_entry(id))
      and is_next_title(before.entries, id, before.last_entry(id), entry.act, title))
}

// Whether the entry records a step, and has the title that it leads to from the one before.
spec fn is_next_step(state: State, id: Str, number: Int) -> Bool {
  state.entries.row((id, number))?.act is some(:recording(recording))
    and number > 1
    and state.titles.row((id, number - 1)) is some(was)
    and state.titles.row((id, number)) is some(later)
    and is_made_on(was, number, recording.dealing, later)
}

proof fn next_titles_stay_replayed(before: State, after: State) {
  claim if before.is_valid()
      and is_replayed(before.entries, before.titles)
      and adds_next_titles(before, after) {
    is_replayed(after.entries, after.titles)
  }

  if before.is_valid()
      and is_replayed(before.entries, before.titles)
      and adds_next_titles(before, after) {
    prove every id: Text {
      every number: Int {
        if after.titles.row((id, number)) is not none {
          is_replayed_at(after.entries, after.titles, id, number)
        }
      }
    } by {
      title_stays_replayed(before, after, id, number)
    }
  }
}

proof fn title_stays_replayed(before: State, after: State, id: Str, number: Int) {
  require before.is_numbered(),
    is_replayed(before.entries, before.titles),
    adds_next_titles(before, after)
  require after.titles.row((id, number)) is not none
  decreases max(number, 0)
  claim is_replayed_at(after.entries, after.titles, id, number)

  if number > before.last_entry(id) and is_next_step(after, id, number) {
    title_stays_replayed(before, after, id, number - 1)
    step_is_replayed(after, id, number)
  } else {
    earlier = min(number, before.last_entry(id))
    prove every at in 1..=earlier { after.entries.row((id, at)) == before.entries.row((id, at)) }
  }
}

// The title after a step is right, if it was worked out from the one before and that was right.
proof fn step_is_replayed(state: State, id: Str, number: Int) {
  require is_next_step(state, id, number),
    is_replayed_at(state.entries, state.titles, id, number - 1)
  claim is_replayed_at(state.entries, state.titles, id, number)

  if state.entries.row((id, number))?.act is some(act)
      and act is :recording(recording)
      and state.titles.row((id, number - 1)) is some(was)
      and state.titles.row((id, number)) is some(later) {
    prove every start: Title {
      if start == was and recording.dealing.leads(start, number, later) {
        whole_replay.resumes_to(was, number - 1, [act], number, later)
      }
    } by {
      whole_replay.resumes_one_more(was, number - 1, [act], number, start, later)
    }

    earlier = history(state.entries, id, number - 1)
    whole_replay.resuming_is_replaying(earlier, was, [act], number, later)
  }
}
