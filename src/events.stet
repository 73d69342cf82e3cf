// What a test's history is made of.

pub type Action =
  | cataloged
  | requested
  | approved
  | rejected
  | quarantined
  | fix_reported
  | probation_failed
  | recommended
  | reinstated
  | setup_dropped

// `person_id` is none for what the service did by itself.
pub data Event { at: Moment, action: Action, person_id: Text? = none, detail: Text? = none }
