// How far a crawler's cable can be trusted.

// The most that a reading is taken to be out by, after the cable has run this far: 3 m for slips,
// and 2% for stretch.
pub fn max_error(run_out: Int) -> Int { 300 + run_out.abs() / 50 }

// A step is the distance between two readings. These two say how far one is out if the cable didn't
// slip between them, and they differ because their mistakes do different harm.

// What a step is usually within: 10 cm for judging where things are, and the stretch. Aligning and
// placing go by this, since they want the likeliest answer. With `max_step_error`, they match
// cracks slightly worse.
pub fn usual_step_error(run_out: Int) -> Int { 10 + run_out.abs() / 50 }

// What a step is always within: 10 cm for each reading, 5 cm to spare for rounding, and the
// stretch. Looking for a failed camera goes by this, since with less, two poor readings could hide
// a missed joint, and so have a crack wrongly called gone.
pub fn max_step_error(run_out: Int) -> Int { 25 + run_out.abs() / 50 }
