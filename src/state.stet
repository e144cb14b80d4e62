// The stored data, and the rules that every change to it has to follow.
import server/saved_state { Tx }
import server/store
import ./access { Role }
import ./names { Remark }

pub data Parcel { description: Remark }

pub type State { pub parcels: store.Table<Text, Parcel> = store.Table() }
pub State is store.Tables

pub const database = saved_state.Database<State>.new()

pub State is saved_state.Stored {
  fn rules(before: State, after: State, edit tx: Tx) {
    State { parcels } = after  // A new table won't compile until it's listed here.
    is_registrar = tx.role == Role.registrar.number

    by_registrar = parcels.all_changes(before.parcels, (_, _, _) => is_registrar)
    tx.guard_rule("only a registrar changes the register", by_registrar)
  }
}
