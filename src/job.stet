// A target that the observer has added, and what has become of it.
import ./sky { Coordinates }

pub data Target { name: Text, coordinates: Coordinates, duration: Duration }

// A target that the pilot has taken is `out(:unfinished)` until there's more to say.
pub type Stage = queued | out(Outcome)

pub type Outcome = dropped | unfinished

// Jobs are numbered from 0, in the order that they were added.
pub data Job { number: Size, target: Target, stage: Stage = :queued }

pub fn Job.is_queued(self) -> Bool { @stage is not :out(_) }
