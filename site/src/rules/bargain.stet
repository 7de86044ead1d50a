// An offer that the drover has taken, and what has become of it.
import json { Json }
import ./inns { Terms }

pub type Outcome = open

pub data Bargain { terms: Terms, outcome: Outcome = :open }

pub Outcome is Json
pub Bargain is Json
