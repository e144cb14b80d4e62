// The stored data, and the rules that every change to it has to follow.
part state/lookups, state/changes, promises, proofs/state
part rules/history, rules/applications, rules/revisions, rules/roles
part rules/quotas, rules/charges, rules/corrections, rules/notices

import error
import time
import server/saved_state { Tx }
import server/store
import ./access { Role }
import ./application { Application, ApplicationIndexes, Decision, Kind, Revision, RevisionIndexes }
import ./chain { Chain }
import ./dealing { Dealing, leaves_out_releases }
import ./entry { Act, Amendment, Entry, EntryIndexes, Recording }
import ./priority { Notice }
import ./replay { Replay }
import ./step { Step }
import ./title { Title }
import ./whole_replay { amends_only_after, amends_only_through, replays_to, resumes_to }

pub data Parcel { changed_at: Moment, last_entry: Int = 0, last_application: Int = 0 }

// The parcel's own time, which doesn't go back when the machine's clock does. So its entries stay
// in order of date, and a notice that something has passed stays expired.
pub fn Parcel.time(self, now: Moment) -> Moment { max(now, @changed_at) }

// Entries and applications are kept by parcel and number.
//
// `titles` has the title as each entry left it, under that entry's key. So a search for a past date
// reads what was saved then, whatever has changed since.
//
// `revisions` are kept by their application's key and their own number. They aren't in its row,
// since a change writes the whole of each row that it touches.
pub type State {
  pub parcels: store.Table<Text, Parcel> = store.Table(),
  pub entries: store.Table<(Text, Int), Entry, store.InMemory, EntryIndexes> = store.Table(),
  pub titles: store.Table<(Text, Int), Title> = store.Table(),
  pub ever_held: store.Table<(Text, Text), ()> = store.Table(),  // by owner and parcel
  pub applications: store.Table<(Text, Int), Application, store.InMemory, ApplicationIndexes> =
    store.Table(),
  pub revisions: store.Table<(Text, Int, Int), Revision, store.InMemory, RevisionIndexes> =
    store.Table(),
}

pub State is store.Tables

pub const database = saved_state.Database<State>.new()

pub State is saved_state.Stored {
  fn rules(before: State, after: State, edit tx: Tx) {
    // A new table won't compile until it's listed here, as a reminder to give it rules.
    State { parcels: _, entries: _, titles: _, ever_held: _, applications: _, revisions: _ } = after

    // Each of these is in the file for its subject, in rules/. If a change breaks several rules,
    // the log names the first.
    history_rules(before, after, edit tx)
    application_rules(before, after, edit tx)
    revision_rules(before, after, edit tx)
    role_rules(before, after, edit tx)
    quota_rules(before, after, edit tx)
    charge_rules(before, after, edit tx)
    correction_rules(before, after, edit tx)
    notice_rules(before, after, edit tx)

    // These are about the register as a whole. They're proved, and never run. Every register that
    // began empty is valid.
    if not tx.skips_proof {
      proved require titles_follow_steps(before, after)
      proved require if before.is_valid() { after.is_valid() }

      // Every saved title is what a whole replay gives, as it is in an empty register.
      spec was_replayed = before.is_valid() and is_replayed(before.entries, before.titles)
      proof next_titles_stay_replayed(before, after)
      proved require if was_replayed { is_replayed(after.entries, after.titles) }
    }
  }
}
