# Notes

## Rules that must always hold
The rules about evidence, probation and fixes mean the runs of shared builds alone.

1. **Evidence.** My test is never called flaky, or quarantined, unless it both passed and failed on the
   same revision and setup. A test broken by a change, or by one bad machine, goes on blocking builds.
2. **Ownership.** Nobody quarantines my test without my approval. Nobody takes it for themselves,
   whatever its status, and even if I've lost my role.
3. **Last checks.** Quarantine never takes a feature's last check unless a quality lead has agreed.
4. **Freezes.** During a release freeze, only the release manager can put a test in quarantine.
5. **Probation.** My test returns only after a fix and an unbroken run of passes, which is longer for
   rarer failures. Since that fix, it has to have passed on every setup where it failed in quarantine,
   unless that setup was dropped after its last failure there. Only a quality lead can drop a setup,
   and whatever is dropped, one setup needs as many passes as one of the flaky setups called for.
6. **Results.** Only the build farm supplies results, and none, shared or branch, is changed, lost or
   counted twice. A build that's sent again gets `already_uploaded`, whichever release saved it, and
   that answer means that exactly what was sent is stored, once. The exception is a build that an early
   release saved with no fingerprint of its contents. Its name gets `already_uploaded` for any shared
   build, and `name_in_use` for a branch build.
7. **Branches.** Nothing uploaded for a branch changes my test's verdict, status or probation, or which
   fixes can be reported.
8. **Rulings.** A build gets `pass` exactly when every test that failed it was excused at its upload,
   and its ruling never changes.
9. **Blame.** My branch never gets `this_change` if the verdict's runs show the test failing on the same
   machine and setup, at a revision where it also passed on that setup.
10. **Joining.** Anyone who is allowed to join can be given a role, and can then own a test.

## Other rules

### People and the catalog
- Anyone who can reach the service can join, with no role. No route removes an account or an admin. An
  admin can give themselves any role.
- A person's name may be an email address. Nobody confirms it, so an admin should check who joined
  under it before giving them a role.
- The farm's key gets 401 on the routes for people.
- Apart from rule 2, leads are trusted with the catalog. One can empty a test's features, even their
  own test's, or give it to someone else who'll approve. The test's history shows it.
- A feature's checks are the cataloged tests that list it and block builds, whether or not they've
  run lately. When a test is deleted, a lead should empty its features.
- Results are kept for tests that aren't in the catalog, but only a cataloged test can be quarantined.

### Approvals
- An approval counts only while its giver has their role, and for an owner, the test. It counts again
  if they get that back. `approved_by` shows it either way, so go by `waiting_for`.
- The lead who joins an approval is a second person, so a lead who owns the test needs another. Their
  approval covers just the features that were at risk when they gave it.
- In a freeze, the release manager joins the other approvers, and approves last. A freeze doesn't hold
  up fixes, drops or reinstatement, or end a quarantine.
- A lead's or a manager's approval is refused while it isn't needed. If a request stops needing its last
  approver, as when a freeze ends, the owner approves it again.

### Probation
- Probation is the only way back, so a test stays in quarantine if it's retired.
- Its length comes from the rates that were saved at the last approval.
- A fix has to be a revision that the farm has uploaded, and newer than every one where the test failed.
- Only passes uploaded after the fix is reported count. On an added setup, that includes those from
  before it was added. Reporting another fix, even an older one, starts again from 0.
- A failure ends probation on any setup and any machine, even a bad one, and even once it's recommended.
  Another fix then has to be reported, so a bad machine can keep a fixed test out until it's mended.
- A failure that was saved before the service began to add setups adds none.
- A lead may drop a setup of their own test, and no route undoes a drop. The last setup can't be dropped
  even once it has all its passes, since a later fix would need none.
- A dropped setup comes back even on a bad machine's failure, or on one whose retry passed.
- The history has no event for adding a setup, bringing one back or losing a recommendation. It has
  `recommended` each time probation is completed. If a drop completed it, that event has no `by` or
  `detail`. If a failure did, by bringing a flaky setup back, its `detail` is that failure's build.
- After reinstatement, runs of revisions older than the fix are no longer evidence.

### Builds and reports
- A `base` of null makes a shared build, and a blank one gets 400. A build with a base is a branch
  build even if its revision is a shared one, or the base itself.
- A report orders names by their bytes, so `Z` comes before `a`. Its causes are worked out one after
  another, so an upload that arrives meanwhile may count toward just the later ones.
- A bad machine's failures count toward a baseline, so a branch gets `already_failing` if only a bad
  machine ran the test there.

### Sizes
- A test's name may have 1,000 bytes, other names 200 and a reason 4,000. A test may have 100 features.
- A request whose path, query and headers pass 32 KiB gets 414 or 431, and stores nothing.
- An upload is saved whole or not at all. One that would rewrite over 64 MiB gets 413, and should be
  sent as smaller builds. It rewrites each of its tests that is on probation, or gains or regains
  a setup, and adds a row for each that failed it.
- A page of a report may take 5 minutes. If too many slow ones are under way, the next gets 429.
- Results are kept for good, on disk. The name of each revision, and of each test that has ever failed,
  also stays in memory.
