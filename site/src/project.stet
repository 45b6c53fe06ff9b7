// The complex that's being planned, and the plan that follows from it.
import ./sample { sample }
import ./search { best_plan }

pub var complex = sample()

// The plan is worked out again after every change, so it's never out of date.
pub live plan = best_plan(@complex)
