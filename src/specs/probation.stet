// The terms that the claims about probation use. They're worded apart from the code, so that one
// slip can't change both.
part of probation

pub spec fn has_quota(setup: Str, rates: [Rate], added: [Text], dropped: Set<Text>) -> Bool {
  (rates.any(rate => rate.setup == setup) or added.has(setup)) and not dropped.has(setup)
}

// Whether each setup that isn't dropped has its passes.
pub spec fn has_served(
  probation: Probation,
  rates: [Rate],
  added: [Text],
  dropped: Set<Text>,
) -> Bool {
  every rate in rates {
    dropped.has(rate.setup) or outlasts(probation.passes_on(rate.setup), rate)
  }
    and every setup in added {
      dropped.has(setup) or is_enough_on_added_setup(probation.passes_on(setup), rates, dropped)
    }
}

spec fn outlasts(passes: Int, rate: Rate) -> Bool { passes * rate.failures >= 5 * rate.runs }

spec fn is_enough_on_added_setup(passes: Int, rates: [Rate], dropped: Set<Text>) -> Bool {
  passes >= 10
    and if every rate in rates { dropped.has(rate.setup) } {
      every rate in rates { outlasts(passes, rate) }
    }
}

pub proof fn rarer_failures_take_longer(rare: Rate, common: Rate) {
  require rare.failures * common.runs <= common.failures * rare.runs
  claim passes_needed(rare) >= passes_needed(common)
}
