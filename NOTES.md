# Notes

## Rules that must always hold
Here and below, the rules about evidence, probation and fixes mean the runs of shared builds alone.

1. My test is never called flaky, or quarantined, unless it both passed and failed on the same
   revision and setup. A test broken by a change, or by one bad machine, goes on blocking builds.
2. Nobody quarantines my test without my approval.
3. Quarantine never takes a feature's last check unless a quality lead has agreed to that.
4. During a release freeze, only the release manager can put a test in quarantine.
5. A test returns only after a fix and an unbroken run of passes, which is longer for rarer failures.
6. Only the build farm supplies results. None, shared or branch, is changed, lost or counted twice.
7. My test never returns until it has passed, since its fix, on every setup where it failed in
   quarantine, unless a lead dropped that setup after its last failure there.
8. If the farm is told `already_uploaded`, exactly what it sent is stored, once. That leaves out a
   build saved by a release without this rule, whose name gets `already_uploaded` for any shared
   build. It had no base, so a branch build gets `name_in_use`.
9. Nobody takes my test for themselves, whatever its status, and even if I've lost my role.
10. Nothing uploaded for a branch changes my test's verdict, status or probation, or which fixes can
    be reported.
11. A build gets `pass` exactly when every test that failed it was excused at its upload, and its
    ruling never changes.
12. A build saved by a release without branch builds still gets `already_uploaded` when it's sent again.
13. Only a quality lead can drop one of my test's setups.
14. Whatever is dropped, my test returns only after as many passes on one setup as one of its flaky
    setups called for.
15. Anyone who is allowed to join can be given a role, and can then own a test.
16. My branch never gets `this_change` if the verdict's runs show the test failing on the same machine
    and setup, at a revision where it also passed on that setup.

## Other rules
- Apart from rule 9, leads are trusted with the catalog. One can empty a test's features, even their
  own test's, or give it to someone else who'll approve. The test's history shows it.
- An approval counts only while its giver has their role, and for an owner, the test. It counts again
  if they get that back. `approved_by` shows it either way, so go by `waiting_for`.
- The lead who joins an approval is a second person, so a lead who owns the test needs another.
- In a freeze, the release manager joins the other approvers, and approves last.
- A lead's approval covers just the features that were at risk when they gave it.
- A lead's or a manager's approval is refused while it isn't needed.
- If a request stops needing its last approver, as when a freeze ends, the owner approves it again.
- A freeze doesn't hold up fixes, drops or reinstatement, or end a quarantine.
- A feature's checks are the cataloged tests that list it and block builds, whether or not they've
  run lately. When a test is deleted, a lead should empty its features.
- Results are kept for tests that aren't in the catalog, but only a cataloged test can be quarantined.
- A fix has to be a revision that the farm has uploaded, and newer than every one where the test failed.
- Only passes uploaded after the fix is reported count. Reporting another fix starts again from 0.
- A failure ends probation on any setup and any machine, even a bad one, and even once it's recommended.
  Another fix then has to be reported, so a bad machine can keep a fixed test out until it's mended.
- Probation is the only way back, so a test stays in quarantine if it's retired.
- The last setup can't be dropped even once it has all its passes, since a later fix would need none.
- A lead may drop a setup of their own test. No route undoes a drop.
- The farm's key isn't a sign-in on the routes for people, so it gets 401 there, even for a drop.
- A dropped setup comes back on any shared failure there, even a bad machine's or one whose retry passed.
- Probation's length comes from the evidence at the last approval. So a quarantine that began under a
  release that counted every failed try keeps those rates.
- Passes on an added setup count from the fix's report, even if they came before the setup was added.
- A later quarantine starts with no added setups. Failures saved by a release without rule 7 add none.
- The history has no event for adding a setup, bringing one back or losing a recommendation. It has
  `recommended` each time probation is completed. If a drop completed it, that event has no `by` or
  `detail`. If a failure did, by bringing a flaky setup back, its `detail` is that failure's build.
- After reinstatement, runs of revisions older than the fix are no longer evidence.
- A `base` of null makes a shared build, and a blank one gets 400. A build with a base is a branch
  build even if its revision is a shared one, or the base itself.
- A test that isn't in the catalog isn't in quarantine, so its failure blocks.
- A report orders names by their bytes, so `Z` comes before `a`. Its causes are worked out one after
  another, so an upload that arrives meanwhile may count toward just the later ones.
- A page of a report may take 5 minutes. If too many slow ones are under way, the next gets 429.
- A bad machine's failures count toward a baseline, so a branch gets `already_failing` if only a bad
  machine ran the test there.
- Results are kept for good, on disk. The name of each revision, and of each test that has ever failed,
  also stays in memory.
- Anyone who can reach the service can join, with no role. No route changes a password, or removes an
  account or an admin. An admin can give themselves any role.
- A person's name may be an email address. Nobody confirms it, so an admin should check who joined
  under it before giving them a role.
- A test's name may have 1,000 bytes, other names 200 and a reason 4,000. A test may have 100 features.
- An upload is saved whole or not at all. One that would rewrite over 64 MiB gets 413, and should be
  sent as smaller builds. It rewrites each of its tests that is on probation, or gains or regains
  a setup, and adds a row for each that failed it.
- A request whose path, query and headers pass 32 KiB gets 414 or 431 on any route. So an upload with
  such a query gets that in place of 400, and stores nothing either.
