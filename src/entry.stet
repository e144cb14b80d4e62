// A line in a parcel's history.
import json { Json }
import ./title { Holding }

// Entries are numbered from 1 in each parcel.
pub data Entry { at: Moment, registrar: Text, act: Act }

pub type Act = registration(Registration)
pub Act is Json { tag = :member("type") }

pub data Registration { owners: List<Holding> }
