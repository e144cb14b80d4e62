// The rules on how an application is decided, and on what recording it enters.
part of state

fn application_rules(before: State, after: State, edit tx: Tx) {
  only_gains = after.applications.all_changes(before.applications, (_, was, changed) => {
    match (was, changed) {
      (some(earlier), some(later)) =>
        is_one_decision_on(earlier, later) or is_one_revision_on(earlier, later)
      (none, some(new)) => new.decisions.is_empty() and new.last_revision == 0
      (_, none) => false
    }
  })

  kept_only_gains =
    tx.keeps_rule("an application changes only by gaining a decision or a revision", only_gains)
  proved require kept_only_gains

  recorded_once = after.entries.all_changes(before.entries, ((parcel, number), _, entry) => {
    act = entry?.act else return true
    :recording(recording) = act else return true
    key = (parcel, recording.application)
    before.applications.get(key) is some(earlier)
      and earlier.status() is :pending
      and earlier.kind is not :notice(_)
      and is_as_lodged(recording, earlier.dealing)
      and after.applications.get(key) is some(later)
      and later.status() is :recorded
      and later.decisions.last()?.entry == number - act.steps_before()
  })

  kept_recorded_once =
    tx.keeps_rule("a dealing is entered once, just as it was lodged", recorded_once)
  proved require kept_recorded_once

  // Otherwise an application could be made pending again, and so be recorded twice.
  is_final = after.applications.all_changes(before.applications, (_, was, changed) => {
    earlier = was else return true
    match (earlier.status(), changed?.status()) {
      (:pending, some(:pending)) => changed?.decisions == earlier.decisions
      (:pending, some(:recorded | :rejected | :withdrawn)) => true
      (:recorded, some(:rejected | :withdrawn)) => earlier.kind is :notice(_)
      else => false
    }
  })

  kept_is_final = tx.keeps_rule("a decision is final, unless it only accepted a notice", is_final)
  proved require kept_is_final

  has_entry = after.applications.all_changes(
    before.applications,
    ((parcel, number), _, changed) => {
      application = changed else return true
      if application.status() is not :recorded or application.kind is :notice(_) { return true }
      first = application.decisions.last()?.entry else return false
      every entry in first..first + application.dealing.steps().size {
        after.entries.get((parcel, entry))?.act is some(:recording(recording))
          and recording.application == number
      }
    },
  )

  kept_has_entry = tx.keeps_rule("a recorded dealing has its entry, for every step", has_entry)
  proved require kept_has_entry
}

fn is_one_decision_on(earlier: Application, later: Application) -> Bool {
  decision = later.decisions.last() else return false
  later == Application { ..earlier, decisions: earlier.decisions + [decision] }
}

fn is_one_revision_on(earlier: Application, later: Application) -> Bool {
  last_revision = earlier.last_revision.checked_add(1) else return false
  earlier.decisions.is_empty()
    and earlier.kind is not :notice(_)
    and later.dealing.is_same_type(earlier.dealing)
    and later == Application {
      ..earlier,
      dealing: later.dealing,
      last_revision,
      first_size: earlier.lodged_size(),
    }
}

// Whether it has the whole dealing, or just the step of a completion that it says it has. This is
// the rule's own test, so it doesn't call `Recording.of`.
fn is_as_lodged(recording: Recording, dealing: Dealing) -> Bool {
  if dealing is :completion(completion) {
    recording.steps == completion.steps.size
      and recording.step is some(step)
      and 1 <= step <= completion.steps.size
      and completion.steps[step - 1] == recording.dealing
  } else {
    recording.steps is none and recording.step is none and dealing.as_step() == recording.dealing
  }
}
