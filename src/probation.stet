// How long a fixed test has to keep passing, and which runs count.
import ./diagnosis { Rate }
import ./runs { Revision, Run }

// Probation lasts as many runs as used to bring this many failures. If the fix did nothing, the
// chance of getting through is under e^-5, which is less than 1%.
const expected_failures = 5

// An added setup is one where the test failed in quarantine, so it has no rate of its own.
const min_passes_on_added_setup = 10

pub fn passes_needed(rate: Rate) -> Int {
  // It's the fewest runs in which the old rate would give five failures.
  claim (result - 1) * rate.failures < 5 * rate.runs <= result * rate.failures

  (expected_failures * rate.runs).ceil_div(rate.failures)
}

// While every flaky setup is dropped, the added ones are all that can show that the fix works.
pub fn passes_on_added_setup(rates: [Rate], dropped: Set<Text>) -> Int {
  claim every passes: Int {
    (passes >= result) == is_enough_on_added_setup(passes, rates, dropped)
  }

  if rates.any(rate => not dropped.has(rate.setup)) { return min_passes_on_added_setup }

  var longest = min_passes_on_added_setup
  for rate in rates { longest = max(longest, passes_needed(rate)) }
  longest
}

pub proof fn rarer_failures_take_longer(rare: Rate, common: Rate) {
  require rare.failures * common.runs <= common.failures * rare.runs
  claim passes_needed(rare) >= passes_needed(common)
}

// Whatever the rates were, reporting a fix is never enough.
pub proof fn no_return_without_passes(
  probation: Probation,
  rates: [Rate],
  added: [Text],
  dropped: Set<Text>,
) {
  claim if probation.is_complete(rates, added, dropped) {
    every rate in rates {
      dropped.has(rate.setup) or probation.passes_on(rate.setup) >= 5
    }
  }
}

// `passes` counts those on each setup since the fix was reported.
pub data Probation { fix: Revision, passes: Map<Text, Int> = Map() }

pub fn Probation.passes_on(self, setup: Str) -> Int {
  // The claims here rest on this too.
  claim if @passes.get(setup) is some(count) { result == count } else { result == 0 }

  @passes.get(setup) else 0
}

// Passes on one setup say nothing about failures on another, so each has its own count to reach.
pub fn Probation.is_complete(self, rates: [Rate], added: [Text], dropped: Set<Text>) -> Bool {
  claim result
    == (every rate in rates {
      dropped.has(rate.setup) or outlasts(@passes_on(rate.setup), rate)
    }
      and every setup in added {
        dropped.has(setup) or is_enough_on_added_setup(@passes_on(setup), rates, dropped)
      })

  needed_on_added = passes_on_added_setup(rates, dropped)
  rates.all(rate => dropped.has(rate.setup) or @passes_on(rate.setup) >= passes_needed(rate))
    and added.all(setup => dropped.has(setup) or @passes_on(setup) >= needed_on_added)
}

spec fn outlasts(passes: Int, rate: Rate) -> Bool { passes * rate.failures >= 5 * rate.runs }

spec fn is_enough_on_added_setup(passes: Int, rates: [Rate], dropped: Set<Text>) -> Bool {
  passes >= 10
    and if every rate in rates { dropped.has(rate.setup) } {
      every rate in rates { outlasts(passes, rate) }
    }
}

// Returns none if the run ends the probation. A revision from before the fix counts neither way.
pub fn Probation.after(self, run: Run) -> Probation? {
  claim (result is none) == (run.outcome is :failed and run.revision.number >= @fix.number)
  claim if result is some(later) {
    later.fix == @fix and every setup: Text {
      counts = setup == run.setup and run.revision.number >= @fix.number
      later.passes_on(setup) == @passes_on(setup) + if counts { 1 } else { 0 }
    }
  }

  if run.revision.number < @fix.number { return self }
  if run.outcome is :failed { return none }

  var next = self
  next.passes[run.setup] = @passes_on(run.setup) + 1
  next
}
