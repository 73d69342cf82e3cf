// The terms that the claims about rulings use.
part of rulings

// Whether every test whose last attempt failed is in quarantine.
pub spec fn excuses_every_failure(state: State, results: [Result]) -> Bool {
  every test: Text {
    if fails_in(results, test) { is_in_quarantine(state, test) }
  }
}

spec fn fails_in(results: [Result], test: Str) -> Bool {
  results.last_where(attempt => attempt.test == test)?.outcome == :failed
}

spec fn is_in_quarantine(state: State, test: Str) -> Bool {
  state.tests.row(test)?.stage is some(:quarantined(_) | :on_probation(_, _))
}
