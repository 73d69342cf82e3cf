// How long a fixed test has to keep passing, and which runs count.
part specs/probation

import ./diagnosis { Rate }
import ./runs { Revision, Run }

// Probation lasts as many runs as used to bring this many failures. If the fix did nothing, the
// chance of getting through is under e^-5, which is less than 1%.
const expected_failures = 5

// An added setup is one where the test failed in quarantine, so it has no rate of its own.
const min_passes_on_added_setup = 10

// The passes that a test needs on one setup. Passes on one setup say nothing about failures on
// another, so each has its own.
pub data Quota { setup: Str, needed: Int }

// Goes through all that a probation needs, until one matches: the flaky setups and then the added
// ones, less the dropped. Whatever is enforced or shown comes from here. It makes no list, since
// it's called for every run of a test on probation.
pub fn any_quota(
  rates: [Rate],
  added: [Text],
  dropped: Set<Text>,
  matches: fn(Quota) -> Bool,
) -> Bool {
  needed_on_added = passes_on_added_setup(rates, dropped)
  rates.any(
    rate => not dropped.has(rate.setup)
      and matches(Quota { setup: rate.setup, needed: passes_needed(rate) })
  )
    or added.any(
      setup => not dropped.has(setup) and matches(Quota { setup, needed: needed_on_added })
    )
}

fn passes_needed(rate: Rate) -> Int {
  // It's the fewest runs in which the old rate would give five failures.
  claim (result - 1) * rate.failures < 5 * rate.runs <= result * rate.failures

  (expected_failures * rate.runs).ceil_div(rate.failures)
}

// While every flaky setup is dropped, the added ones are all that can show that the fix works.
fn passes_on_added_setup(rates: [Rate], dropped: Set<Text>) -> Int {
  claim every passes: Int {
    (passes >= result) == is_enough_on_added_setup(passes, rates, dropped)
  }

  if rates.any(rate => not dropped.has(rate.setup)) { return min_passes_on_added_setup }

  var longest = min_passes_on_added_setup
  for rate in rates { longest = max(longest, passes_needed(rate)) }
  longest
}

// `passes` counts those on each setup since the fix was reported.
pub data Probation { fix: Revision, passes: Map<Text, Int> = Map() }

pub fn Probation.passes_on(self, setup: Str) -> Int {
  // The claims here rest on this too.
  claim if @passes.get(setup) is some(count) { result == count } else { result == 0 }

  @passes.get(setup) else 0
}

// Returns none if the run ends the probation. A revision from before the fix counts neither way.
pub fn Probation.after(self, run: Run) -> Probation? {
  claim (result is none) == (run.outcome is :failed and run.revision.number >= @fix.number)
  claim if result is some(later) {
    later.fix == @fix and every setup: Text {
      counts = setup == run.setup and run.revision.number >= @fix.number
      later.passes_on(setup) == @passes_on(setup) + if counts { 1 } else { 0 }
    }
  }

  if run.revision.number < @fix.number { return self }
  if run.outcome is :failed { return none }

  var next = self
  next.passes[run.setup] = @passes_on(run.setup) + 1
  next
}
