// The inductions behind `is_replayed`.
part of state

proof fn resumes(entries: Entries, titles: Titles, parcel_id: Str, replay: Replay) {
  require is_replayed(entries, titles), replay.saved == titles.row((parcel_id, replay.start))

  spec earlier = history(entries, parcel_id, replay.start)
  claim earlier.size == replay.start
  claim replays_to(earlier + replay.acts, replay.through, replay.title)

  whole_replay.equal_title_replays(
    earlier,
    replay.start,
    titles.row((parcel_id, replay.start)),
    replay.saved,
  )
  whole_replay.resuming_is_replaying(
    earlier, replay.saved, replay.acts, replay.through, replay.title,
  )
}

proof fn history_is_prefix(entries: Entries, parcel_id: Str, shorter: Int, longer: Int) {
  require 0 <= shorter <= longer <= Int.max_value()
  decreases longer
  claim history(entries, parcel_id, shorter).is_prefix_of(history(entries, parcel_id, longer))

  if shorter < longer { history_is_prefix(entries, parcel_id, shorter, longer - 1) }
}

// Whether the change leaves each entry and title alone, or adds both, after the parcel's last.
spec fn adds_next_titles(before: State, after: State) -> Bool {
  every id: Text {
    every number: Int { adds_next_title(before, after, id, number) }
  }
}

spec fn adds_next_title(before: State, after: State, id: Str, number: Int) -> Bool {
  key = (id, number)
  (identical(after.entries.row(key), before.entries.row(key))
      and identical(after.titles.row(key), before.titles.row(key)))
    or (number - 1 == before.last_entry(id)
      and after.entries.row(key) is some(entry)
      and after.titles.row(key) is some(title)
      and amends_only_through([entry.act], before.last_entry(id))
      and is_next_title(before.entries, id, before.last_entry(id), entry.act, title))
}

proof fn next_titles_stay_replayed(before: State, after: State) {
  claim if before.is_valid()
      and is_replayed(before.entries, before.titles)
      and adds_next_titles(before, after) {
    is_replayed(after.entries, after.titles)
  }

  if before.is_valid()
      and is_replayed(before.entries, before.titles)
      and adds_next_titles(before, after) {
    prove every id: Text {
      every number: Int {
        if after.titles.row((id, number)) is not none {
          is_replayed_at(after.entries, after.titles, id, number)
        }
      }
    } by {
      title_stays_replayed(before, after, id, number)
    }
  }
}

proof fn title_stays_replayed(before: State, after: State, id: Str, number: Int) {
  require before.is_numbered(),
    is_replayed(before.entries, before.titles),
    adds_next_titles(before, after)
  require after.titles.row((id, number)) is not none
  claim is_replayed_at(after.entries, after.titles, id, number)

  earlier = min(number, before.last_entry(id))
  prove every at in 1..=earlier { after.entries.row((id, at)) == before.entries.row((id, at)) }
}

// The title after a dealing is right, if it was worked out from the last one.
pub proof fn dealing_is_replayed(
  entries: Entries,
  titles: Titles,
  parcel_id: Str,
  last: Int,
  act: Act,
  title: Title,
) {
  require 0 <= last < Int.max_value(), is_replayed(entries, titles)
  require act is :recording(recording)
    and titles.row((parcel_id, last)) is some(previous)
    and recording.dealing.leads(previous, last + 1, title)
  claim is_next_title(entries, parcel_id, last, act, title)

  saved = titles.row((parcel_id, last))
  prove is_replayed_at(entries, titles, parcel_id, last)
  whole_replay.resumes_one_more(saved, last, [act], last + 1, saved, title)
  whole_replay.resuming_is_replaying(
    history(entries, parcel_id, last),
    saved,
    [act],
    last + 1,
    title,
  )
}
