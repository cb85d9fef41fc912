// How far a crawler's cable can be trusted.

// The most that a reading is taken to be out by, after the cable has run this far: 3 m for slips,
// and 2% for stretch.
pub fn max_error(run_out: Int) -> Int { 300 + run_out.abs() / 50 }

// The most that it's out by if it hasn't slipped: 10 cm for judging where something is, and the
// stretch.
pub fn usual_error(run_out: Int) -> Int { 10 + run_out.abs() / 50 }

// The most that the distance between two readings is out by, if it didn't slip between them: 10 cm
// for each, 5 cm to spare for rounding, and the stretch.
pub fn max_step_error(run_out: Int) -> Int { 25 + run_out.abs() / 50 }
