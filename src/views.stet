// What callers are shown. These are apart from the stored rows, which know people by account id.
import json { Json }
import ./diagnosis { Diagnosis, Evidence, Rate }
import ./probation { Quota }
import ./review { Approver }
import ./runs { BranchRun, Outcome, Run }
import ./stages { Case, Stage, Status }
import ./state { State, Test }

pub data TestView is Json {
  name: Text,
  owner: Text,
  features: List<Text>,
  status: Status,
  blocks_builds: Bool,
  request: RequestView?,
  probation: ProbationView?,
}

pub fn of_test(state: State, name: Str, test: Test) -> TestView {
  TestView {
    name,
    owner: name_of(state, test.owner_id),
    features: test.features,
    status: test.stage.status(),
    blocks_builds: test.stage.blocks_builds(),
    request: test.stage.case().map(case => of_case(state, test, case)),
    probation: of_probation(test.stage),
  }
}

pub data ApprovedBy { owner: Text?, quality_lead: Text?, release_manager: Text? }

pub data RequestView {
  by: Text,
  reason: Text,
  evidence: EvidenceView,
  approved_by: ApprovedBy,
  waiting_for: List<Approver>,
  features_at_risk: List<Text>,
}

fn of_case(state: State, test: Test, case: Case) -> RequestView {
  is_open = test.stage is :requested(_)
  RequestView {
    by: name_of(state, case.requester_id),
    reason: case.reason,
    evidence: of_evidence(case.evidence),
    approved_by: ApprovedBy {
      owner: case.approvals.owner_id.map(id => name_of(state, id)),
      quality_lead: case.approvals.waiver.map(waiver => name_of(state, waiver.lead_id)),
      release_manager: case.approvals.manager_id.map(id => name_of(state, id)),
    },
    waiting_for: if is_open { review.waiting_for(state, test, case.approvals) } else { [] },
    features_at_risk: if is_open { review.features_at_risk(state, test) } else { [] },
  }
}

pub data Progress { setup: Text, passes: Int, needed: Int }
pub data ProbationView { fix: Text, setups: List<Progress> }

fn of_probation(stage: Stage) -> ProbationView? {
  :on_probation(case, probation) = stage else return none
  var setups = List<Progress>()
  _ = case.any_quota(quota => {
    Quota { setup, needed } = quota
    setups.push(Progress { setup, passes: probation.passes_on(setup), needed })
    false  // so that it goes through them all
  })

  ProbationView { fix: probation.fix.name, setups }
}

pub fn name_of(state: State, person_id: Str) -> Text {
  (state.people.get(person_id) else panic("a person's row is never removed")).name
}

pub data RunView is Json {
  build: Text,
  revision: Text,
  base: Text?,
  setup: Text,
  machine: Text,
  outcome: Outcome,
  uploaded_at: Moment,
}

pub fn of_run(run: Run) -> RunView {
  Run { build, revision, setup, machine, outcome, uploaded_at } = run
  RunView { build, revision: revision.name, base: none, setup, machine, outcome, uploaded_at }
}

pub fn of_branch_run(run: BranchRun) -> RunView {
  BranchRun { build, revision, base, setup, machine, outcome, uploaded_at } = run
  RunView { build, revision, base, setup, machine, outcome, uploaded_at }
}

pub data EvidenceView { pass: RunView, failure: RunView, rates: List<Rate> }

fn of_evidence(evidence: Evidence) -> EvidenceView {
  EvidenceView {
    pass: of_run(evidence.pass),
    failure: of_run(evidence.failure),
    rates: evidence.rates,
  }
}

pub data Failing { failure: RunView }
pub data Blamed { machines: List<Text> }

pub type DiagnosisView =
  | flaky(EvidenceView)
  | broken(Failing)
  | needs_rerun(Failing)
  | bad_machine(Blamed)
  | passing
  | no_results

pub DiagnosisView is Json { tag = :member("verdict") }

pub fn of_diagnosis(found: Diagnosis) -> DiagnosisView {
  match found {
    :flaky(evidence) => :flaky(of_evidence(evidence))
    :broken(run) => :broken(Failing { failure: of_run(run) })
    :needs_rerun(run) => :needs_rerun(Failing { failure: of_run(run) })
    :bad_machine(machines) => :bad_machine(Blamed { machines })
    :passing => :passing
    :no_results => :no_results
  }
}
