# Notes

## Open questions
- **In a freeze, does the release manager replace the other approvers, or join them?** They join
  them. The owner, and a quality lead if one is needed, approve first. The manager has the last word.
- **May one person approve as both owner and quality lead?** No. "Join" is read as a second person.
- **Does a failure on probation restart the count, or end the probation?** It ends it, and another
  fix has to be reported. Otherwise a test that's still flaky would get out on a lucky streak.

## Rules that must always hold
1. My test is never called flaky, or quarantined, unless it both passed and failed on the same
   revision and setup. A test broken by a change, or by one bad machine, goes on blocking builds.
2. Nobody quarantines my test without my approval.
3. Quarantine never takes a feature's last check unless a quality lead has agreed to that.
4. During a release freeze, only the release manager can put a test in quarantine.
5. A test returns only after a fix and an unbroken run of passes, which is longer for rarer failures.
6. Only the build farm supplies results. None is changed, lost or counted twice.
