// Keeps a run with zones within five times as long as one without. Effort is counted as in the
// simulation module, in seconds of cutting one straight line.

// The search stops once the run has taken this many times as long, which leaves room for its last
// cuts and for effort being an estimate.
const effort_factor = 3.8

// It may always spend this much, about a tenth of a second, so a small job isn't cut short.
const free_effort = 600.0

pub data Budget { spent: F64, limit: F64 }

pub fn Budget.new(without_zones: F64) -> Budget {
  limit = max(effort_factor * without_zones, without_zones + free_effort)
  Budget { spent: without_zones, limit }
}

pub fn Budget.is_used_up(self) -> Bool { @spent >= @limit }
