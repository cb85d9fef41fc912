// How far a crawler's cable can be trusted.

// The most that a reading is taken to be out by, after the cable has run this far: 3 m for slips,
// and 2% for stretch.
pub fn max_error(run_out: Int) -> Int { 300 + run_out.abs() / 50 }

// The most that it's out by if it hasn't slipped: 10 cm for judging where something is, and the
// stretch.
pub fn usual_error(run_out: Int) -> Int { 10 + run_out.abs() / 50 }
