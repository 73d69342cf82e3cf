# Reviews

## 2027-01-08, at 2b5d4d0
**No bug found in the program.** One promise in README.md was too strong (1 below).

Tried on the built server:
- The ticket's six cases, README.md's example, and data saved by the release before drops.
- 150 random histories of uploads, branch builds, fixes and drops, with kills between steps, against a
  model written for this review. 100 races of two drops, a failure and a reinstatement.
- Strangers, each role, a removed role, a revoked key, repeats, malformed uploads, and 29 odd test
  names, with paging.
- 11,000 builds of 500 tests from 8 callers, through three kills. Each was accepted once, and the two
  tests whose runs I listed had each run once. Then 40 full reports at once.
- 5,000 tests on probation, and one test with 1,000 added setups. The largest uploads took about a
  second at most, when sent alone.
- A second server on the same data and a journal cut short, both refused, and data behind a link.

Not tried: the 30-day limit, a full disk, and slow/full_report.stet.

### For the owner to decide
Each of these was seen, follows the written rules, and could hurt someone. "r1 linux m1 FP" is a shared
build at revision r1 on setup linux and machine m1, where the test failed and then passed.

A test can return unfixed:
1. **Retries that fail together shorten probation.** Take a test that fails one build in twenty, on all
   three tries. r1 linux m1 FFF and 19 passes give the right rate, 3 in 22, so it needs 37 passes. With
   a fix that did nothing, 26 of 200 such tests were `recommended`, where README.md promised under 1%.
   Should the rate count builds instead of tries?
2. **Dropping the flaky setup can leave a token probation.** A test that failed 1 run in 100 on linux,
   and once on mac in quarantine, needs 500 and 10 passes. With linux dropped, it returned after 10 on mac.
3. **A lead can do that alone for their own test.** Theirs failed probation on win, FFF at r2 and again
   at r3. They reported the fix r4, dropped win and reinstated it. Its verdict was then `passing`, as
   runs from before the fix no longer count, though it hadn't passed on win since r1.

A good test can be stuck:

4. **The last setup can't be dropped,** as NOTES.md asks about. A test flaky only on win, which is then
   retired, stays in quarantine after 100 passes on linux: the drop gets 409 `last_setup`. That's the
   ticket's own complaint, for any test that was flaky on just one setup.
5. **A wrong drop can't be undone.** A test is flaky on linux and has a failure on the mistyped lnux. A
   lead drops linux by mistake, and then lnux gets `last_setup`. Neither passes on linux nor another
   fix helps. Only new uploads would: a failure on linux, or passes under the mistyped name.
6. **A mistyped or retired setup also blocks a request.** After r1 lnux m1 F, a test with FP on linux at
   r1, r2 and r3 gets 409 `needs_rerun`. A setup can only be dropped in quarantine, so the test goes on
   blocking builds until that failure leaves the evidence.
7. **One bad machine ends a complete probation.** After r2 linux m9 FFF, the fix r2 gets `not_fixed`.

A broken test can be quarantined, against the second sentence of rule 1 in NOTES.md:

8. **One bad machine, on a second setup.** r1 linux m1 with FP 100 times, and 200 passes from m2, give
   `bad_machine`. Add r1 mac m1 FP and r1 mac m2 PPPPP, and it's `flaky`, though only m1 ever failed.
9. **A few machines, or one that passed once.** Each of these is `flaky`: FFF from three machines and P
   from a fourth; FF from two machines and 100 passes from a third; and one pass and then 200 failures
   from m1, with PPP from m2. The last needs only 6 passes to return.
10. **A breakage leaves the evidence.** r1 mac m2 P, r2 mac m2 FFF and r2 linux m1 FP give `broken`.
    After 9,998 more passes on linux, it's `flaky`.
11. **An old revision is first uploaded late.** It counts as the newest, so its one pass turned `broken`
    into `flaky`.

Others:

12. **A lead can get around the approvals.** One emptied their own test's features, and then quarantined
    a feature's last check alone. One gave ann's test to bob, who approved in her place. A cataloged
    test that has never run also counts as a feature's other check, so no lead was asked.
13. **A branch can be let off.** One that failed a quarantined test 20 times in a row got `pass`, with the
    cause `flaky`. One whose baseline ran only on a bad machine got the cause `already_failing`.

## 2027-01-08, second review, at a6025cd
**One bug found.** This review looked where the one above didn't.

### Bug: someone who joins under an email address can never be given a role
Input, on fresh data:

    POST /join                     {"name":"dana@example.com","password":"a long password"}
    PUT /people/dana@example.com   {"role":"developer"}     as the admin

The right answer is 200, with that role. README.md says that anyone can join, and that this route sets
their role. Neither it nor NOTES.md rules out such a name, which many people would choose. If the name
isn't allowed, joining should be refused.

The program accepts the join with 200, and dana can log in. `GET /tests` tells her "Ask an admin to give
you a role", but the admin gets 404 `not_found`, with `@` or `%40`, and after a restart too. A lead who
names her as an owner gets 400 `unknown_owner`, and joining again gets 409 `taken`. So the account can't
use the board, and no refusal says why. `dana@corp` goes the same way, while `j.doe` and `@dana` work.

### Tried
On the built server:
- 21,000 random steps of requests, approvals, rejections, freezes, and changes of role and catalog, with
  kills, against a model written for this review. 200 races for a feature's last check, and 200 of an
  approval against a freeze.
- Data saved by the first release (c6cc5d4), by the one before branch builds (e104f6b), and by both in
  turn, with a test in every status. All of it was kept. Going back to those releases is refused.
- 27 odd account names, idempotency keys, repeated JSON keys, bad UTF-8, and paging under the longest
  non-ASCII test names.
- 6,389 builds of about 4,900 tests, or 31 million runs, with `STET_MEMORY=512M`. No upload, request or
  report took half a second. After a kill, the two tests whose runs I listed had each run once.
- 400 uploads of 5,000 results at once, and 48 of the largest. All were accepted.
- slow/full_report.stet, which passes.
- An upload that would rewrite over 64 MiB, for 5,000 tests on probation with the longest features.
  Seven tries got 413, as NOTES.md says. One ran out of CPU time first, and got 422 `over_cpu`.

In simulation only: a minute either side of the 30-day limit, a probation that lasts over a year, a clock
set back, a full disk, and a failed sync followed by a power loss. Each gave the right answer.

### For the owner to decide
These go on from the list above. Each was seen, and follows the written rules.

14. **A branch is blamed for a test that's known to be flaky.** After r1 linux m1 with FP ten times, a
    branch on r1 that fails there gets the cause `flaky`. One shared failure at r2, on linux or on mac,
    makes the verdict `needs_rerun`, and that same report then says `this_change`. It does so even if
    the test is in quarantine. The ruling doesn't change, but the developer is sent to look for a fault
    that may not be theirs.
15. **A branch is blamed for a bad machine.** After r1 linux m1 PPP and r1 linux m9 FFF, a branch that
    fails on m9 gets `bad_machine`. Add r1 mac m2 FP, and it gets `this_change`, since the verdict is now
    `flaky`, with a rate for mac alone.
16. **A test that has only just turned flaky gets a very long probation.** With 3,000 passes at r1 and
    then FPFP at r2, it needs 7,510 passes, though it failed one run in two from r2 on. Another 50 failures
    in quarantine didn't shorten that. At 100 runs a day, a fixed test would be excused for 75 more days.
17. **A leaked admin password can't be changed.** NOTES.md says that no route does it, and nor does a
    restart with a new `ADMIN_PASSWORD`: the server starts, the new password gets 401, and the old one
    and its sessions still work. An admin can make farm keys and give out any role.
18. **A `base` in the query is ignored.** `POST /builds?base=r3`, with none in the body, was stored as a
    shared build, and its failure ended a probation. A misspelled `base` in the body gets 400.
