// How long a fixed test has to keep passing, and which runs count.
import ./diagnosis { Rate }
import ./runs { Revision, Run }

// Probation lasts as many runs as used to bring this many failures. If the fix did nothing, the
// chance of getting through is under e^-5, which is less than 1%.
const expected_failures = 5

pub fn passes_needed(rate: Rate) -> Int { (expected_failures * rate.runs).ceil_div(rate.failures) }

// `passes` counts those on each setup since the fix was reported.
pub data Probation { fix: Revision, passes: Map<Text, Int> = Map() }

pub fn Probation.passes_on(self, setup: Str) -> Int { @passes.get(setup) else 0 }

// Passes on one setup say nothing about failures on another, so each has its own count to reach.
pub fn Probation.is_complete(self, rates: [Rate]) -> Bool {
  rates.all(rate => @passes_on(rate.setup) >= passes_needed(rate))
}

// Returns none if the run ends the probation. A revision from before the fix counts neither way.
pub fn Probation.after(self, run: Run) -> Probation? {
  if run.revision.number < @fix.number { return self }
  if run.outcome is :failed { return none }

  var next = self
  next.passes[run.setup] = @passes_on(run.setup) + 1
  next
}
