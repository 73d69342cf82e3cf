// Finds the runs that a test's verdict rests on.
part of state

// Evidence has to be recent, and this also bounds the work of one diagnosis.
const evidence_period = 24h * 30
const max_evidence_runs = 10_000

// Returns the runs that count as evidence about a test, oldest first. Flakiness that has since been
// fixed is no reason for another quarantine.
pub fn State.recent_runs(self, name: Str, now: Moment) -> List<Run> {
  claim identical(result, @runs_in_evidence(name, now))

  // This follows from the claim above, and saves the rule about evidence a long search.
  claim every run in result { @rows_of(name).any(row => row.1 == run) }

  last_fix = @tests.get(name)?.last_fix else 0
  var recent = @latest_rows(name).map(row => row.1)
  recent.retain(run => run.revision.number >= last_fix and now - run.uploaded_at <= evidence_period)
  recent.reverse()
  recent
}

// Of the test's own latest 10,000 runs, those of the last 30 days that aren't from before the fix
// that last got it reinstated.
spec fn State.runs_in_evidence(self, name: Str, now: Moment) -> [Run] {
  claim result.size <= 10_000

  last_fix = @tests.row(name)?.last_fix else 0
  @rows_of(name)
    .first_items(10_000)
    .map(row => row.1)
    .filter(run => run.revision.number >= last_fix and now - run.uploaded_at <= 720h)
    .reversed()
}

type RunRow = ((Text, Int), Run)

// All of a test's stored runs, newest first.
spec fn State.rows_of(self, name: Str) -> [RunRow] {
  claim is_newest_first(result)
  claim every row in result { row.0.0 == name and @runs.row(row.0) == row.1 }
  claim every serial: Int {
    if @runs.row((name, serial)) is some(run) { result.has(((name, serial), run)) }
  }

  @runs.entries().filter(row => row.0.0 == name).reversed()
}

spec fn serial_of(row: RunRow) -> Int { row.0.1 }

spec fn is_newest_first(rows: [RunRow]) -> Bool {
  every j in 0..rows.size {
    every i in 0..j { serial_of(rows[i]) > serial_of(rows[j]) }
  }
}

fn State.latest_rows(self, name: Str) -> List<RunRow> {
  claim identical(result, @rows_of(name).first_items(10_000))

  latest = @runs.all().under(name).reversed().limit(max_evidence_runs).to_list()
  prove every serial: Int {
    @runs.row((name, serial)) is none
      or latest.any(row => row.0 == (name, serial))
      or (latest.size == 10_000 and every row in latest { serial_of(row) > serial })
  }

  spec all = @rows_of(name)
  prove every row in latest { all.has(row) }

  // A row is left out only if 10,000 are newer.
  prove every row in all {
    latest.has(row) or (latest.size == 10_000 and is_older(row, latest))
  }

  proof start_alike(latest, all, latest.size)
  prove latest.size == all.size or not latest.has(all[latest.size])
  latest
}

spec fn is_older(row: RunRow, others: [RunRow]) -> Bool {
  every other in others { serial_of(row) < serial_of(other) }
}

// A list that leaves out only the oldest rows of another is the start of it.
proof fn start_alike(latest: [RunRow], all: [RunRow], size: Int) {
  require is_newest_first(latest), is_newest_first(all), 0 <= size <= latest.size
  require every row in latest { all.has(row) }
  require every row in all { latest.has(row) or is_older(row, latest) }
  claim size <= all.size and latest[..size] == all[..size]

  if size > 0 { start_alike(latest, all, size - 1) }
}
