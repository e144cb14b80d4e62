// A line in a parcel's history.
import json { Json }
import ./dealing { Dealing }
import ./title { Holding }

// Entries are numbered from 1 in each parcel.
pub data Entry { at: Moment, registrar: Text, act: Act }

pub type Act = registration(Registration) | recording(Recording)
pub Act is Json { tag = :member("type") }

pub data Registration { owners: List<Holding> }
pub data Recording { application: Int, dealing: Dealing }
