# Flaky Test Quarantine Board

Developers who share a build farm are tempted to silence any test that gets in their way. This HTTP
service lets them do that only for a test that's flaky, which means that it fails at random, and only
until it's fixed.

The farm uploads each build's results, and is told whether the build passes. From those results the
service gives each test a *verdict*, which tells a flaky test from one that's broken by a change or by a
bad machine. If a test is flaky, its owner can approve a *quarantine*, in which it still runs but its
failures no longer block builds. Once a fix is reported, the test is on *probation*, and has to pass
many times in a row. The service then recommends it, and its owner or a quality lead reinstates it.

    active -> requested -> quarantined -> on_probation -> recommended -> active

A build runs one *revision* of the code on one *machine*, with one *setup*. A setup is the farm's name
for an environment, such as `linux` or `mac`, and a *run* is one try of one test. A *branch build* is of
a change that hasn't been merged. Any other is a *shared build*, and only those count as evidence.

## Running it

Build the server and start it:

    stet build
    ADMIN_NAME=root ADMIN_PASSWORD='a long password' tmp/main

It listens on `HOST` (127.0.0.1) and `PORT` (8080), and keeps its data in `DATA` (data/). When you
deploy it, set `HOSTS` to its host names.

With the server running on fresh data, paste this into another terminal. It needs curl 7.82 or later. It
gives two people roles, makes a key for the farm, and takes the test `pay` through quarantine and back.

```sh
field() { sed -E "s/.*\"$1\":\"([^\"]*)\".*/\1/"; }
enter() { curl -s 127.0.0.1:8080/$1 -d "name=$2&password=a+long+password" | field token; }
call() { curl -s -w '\n' -H "Authorization: Bearer $1" -X $2 127.0.0.1:8080$3 --json "$4"; }

root=$(enter login root) ann=$(enter join ann) lee=$(enter join lee)
call $root PUT /people/ann '{"role":"developer"}'
call $root PUT /people/lee '{"role":"quality_lead"}'
farm=$(call $root POST /farm-keys '{"label":"ci"}' | field key)
upload() {
  call $farm POST /builds '{"name":"'$1'","revision":"'$2'","setup":"linux","machine":"m1",
    "results":[{"test":"pay","outcome":"'$3'"}]}'
}

call $lee PUT /tests/pay '{"owner":"ann","features":["checkout"]}'
upload b1 r1 failed; upload b2 r1 passed
call $ann GET /tests/pay/diagnosis                          # flaky
call $ann POST /tests/pay/request '{"reason":"Times out."}'
call $ann POST /tests/pay/approve                           # It's checkout's last check,
call $lee POST /tests/pay/approve                           # so a lead has to join.
call $farm GET /quarantine                                  # {"tests":["pay"]}

upload b3 r2 passed
call $ann POST /tests/pay/fix '{"revision":"r2"}'           # It needs 10 passes.
for n in $(seq 10); do upload probation-$n r2 passed; done
call $ann POST /tests/pay/reinstate
```

This goes on to upload a branch build, and ask why it's blocked:

```sh
call $farm POST /builds '{"name":"pr-7","revision":"c1","base":"r2","setup":"linux","machine":"m1",
  "results":[{"test":"pay","outcome":"failed"}]}'
# {"recorded":1,"ruling":"fail","blocking":1,"excused":0}
call $ann GET /builds/pr-7
# {"name":"pr-7","revision":"c1","base":"r2","setup":"linux","machine":"m1","ruling":"fail",
#  "blocking":1,"excused":0,"failures":[{"test":"pay","blocks":true,"cause":"this_change"}]}
```

## What the farm has to do

- Give every upload its own name, including each setup, shard and rerun of a job.
- Give each branch build a `base`, or it will be taken for a shared build.
- Go on running the tests that are in quarantine, since their passes are their only way back.
- Send a shared build, even with no results, for each revision as it lands on the shared branch. The
  service orders revisions by their first shared build. If an older one arrives late, as in a bisect,
  its passes can get a broken test quarantined, or complete a probation without the fix.
- Rerun a failed shared build on another machine. A machine's failures only count against it at a
  revision where the test has passed, so until then a branch can be blamed for a bad machine.

## Routes

Anyone can join, and an admin then gives them the role `developer`, `quality_lead` or `release_manager`.
Anyone with a role sees the whole board and can own a test. Quality leads keep the *catalog*, which gives
each test's owner and the features that it checks. A lead has to join the approval if a quarantine would
take a feature's last check, and so does a release manager during a release freeze.

Percent-encode a test's name in a path, including any slash. A path can't have a control character, or
`.` or `..` as a segment, so any route also takes `-` there with the name in the query, as in
`/tests/-/diagnosis?name=./spec/pay_spec.rb`.

| Route | Who | What |
|-|-|-|
| `POST /join`, `/login`, `/logout` | anyone | The first two take `name` and `password`, and give a `token` |
| `PUT /people/:name` | admin | Sets their `role`. Null takes it away |
| `POST`, `GET /farm-keys`, `DELETE /farm-keys/:id` | admin | A new key takes a `label`, and ten minutes after logging in, the `password` |
| `POST /builds` | farm | Up to 5,000 results. List each retry, and leave out skipped tests. Gives the `ruling`. A repeated `name` gets 409, as below |
| `GET /builds/:name` | farm, any role | The ruling, and each failure's cause. A build saved before there were rulings gets 409 `no_ruling` |
| `GET /quarantine` | farm, any role | The names of the tests that don't block builds |
| `PUT /tests/:name` | lead | Sets its `owner` and `features`. Naming yourself the owner of someone else's test gets 403 `needs_another_lead` |
| `GET /tests`, `/tests/:name` | any role | Its status, whom it's `waiting_for`, and its probation. Filter as in `?status=recommended` |
| `GET /tests/:name/diagnosis`, `/runs`, `/history` | any role | The verdict, the results, and who did what. `/runs` lists shared runs, or with `?branches=true` branch runs |
| `POST /tests/:name/request` | any role | Takes a `reason`. The verdict has to be `flaky` |
| `POST /tests/:name/approve` | owner, and lead or manager if needed | Checks the verdict again. The last approval starts the quarantine |
| `POST /tests/:name/reject` | requester, owner, lead, manager | Closes an open request |
| `POST /tests/:name/fix` | owner, lead | Takes the `revision`, and starts probation |
| `POST /tests/:name/drop-setup` | lead | Takes a `setup` and a `reason`. Probation stops waiting for that setup |
| `POST /tests/:name/reinstate` | owner, lead | The test has to be `recommended` |
| `PUT`, `DELETE /freeze` | manager | Starts a freeze for a `release`, or ends it. Any role can `GET` it |

The lists of tests, runs and history take `limit`, and `from`, which is the last page's `next`. So do
a build's failures, where `limit` is at most 100. A refusal has an `error` code and a `message`.
`GET /healthz` says whether the server is ready.

An upload under a used `name` stores nothing. It gets `already_uploaded` if its revision, base, setup,
machine and results, in order, are the same as the first time, however its JSON is spaced or its keys
are ordered. Otherwise it gets `name_in_use`, and should be sent under a new name. All of a build's
fields go in the body: an upload with any query parameter gets 400 `unexpected_query`, and stores
nothing, so its name stays free.

## Verdicts

A verdict rests on the test's *evidence*, which is its latest 10,000 shared runs of the last 30 days.

A bad machine's failures are set aside first. Machines are compared within a setup, on the revisions
where the test has passed. One is suspect there if it never passed, or if it fails at three times the
others' rate. A suspect is bad if it has three times their failures, there or over all the setups where
it's suspect, or if it failed three times there and never passed. The others are always given one more
failure than they had. But if three or more bad machines have each failed in just one build, among all
of the verdict's runs, then those are cleared, and their failures count. Any others stay bad.

Then the first of these applies:

| Verdict | When |
|-|-|
| `no_results` | There are no runs |
| `broken` | It failed at revisions newer than any that passed on that setup. If just once, it's `needs_rerun` |
| `flaky` | It passed and failed on the same revision and setup. Either one machine did both, or such failures came from two machines. But while a bad machine has failed at a revision newer than any that passed on its setup, it's `needs_rerun` |
| `bad_machine` | A machine was set aside, or only one machine failed where others passed |
| `passing` | Otherwise |

## Probation

On each setup where a test was flaky, it needs 5 × runs ÷ failures passes, rounded up: 10 if it
failed one run in two, and 500 if one in a hundred. In that rate, its failures in a row within one
build count as one failure and one run, though the verdict and the bad machines go by every try. If
the fix did nothing and the rate was right, it has under a 1% chance, as long as those failures are
independent. Any failure at the fix or a newer revision sends it back to `quarantined`.

It also needs 10 passes on each other setup where a failure has been uploaded since this quarantine
began, at any revision and on any machine. A failure at a revision older than the fix doesn't end
probation, but it adds its setup, which can take `recommended` back to `on_probation`.
`probation.setups` shows the flaky setups, and then the added ones.

If a setup is retired or was mistyped, a quality lead can drop it, before or after a fix is reported.
Probation and `probation.setups` then leave it out, through later fixes too, and the history gets
`setup_dropped`. The evidence and the verdict don't change. If a shared failure there is uploaded
afterwards, at any revision, the setup comes back in its old place. It needs as many passes as before,
and those that it had meanwhile count. A later quarantine starts with none added or dropped.

While all of a test's flaky setups are dropped, each setup left needs as many passes as the longest of
those did, and at least 10. They need 10 again if a flaky setup comes back. The status follows the
counts either way, so a drop can take `recommended` back to `on_probation`. The last setup can't be
dropped.

| A drop gets 409 | When |
|-|-|
| `not_quarantined` | The test isn't in quarantine |
| `unknown_setup` | It doesn't now have to pass on that setup |
| `last_setup` | That's the only setup left, so the test could return without a pass |

## Branch builds

A branch build's `base` is the shared revision that its change was made on. If no shared build has had
that revision, the upload gets 409 `unknown_base`, and nothing is stored. Branch results are kept, but
count toward no verdict, probation or fix, even if a shared build later has their revision.

## Rulings and causes

A test fails a build, of either kind, if its last attempt there failed. That's excused if the test is
in quarantine at the upload, and otherwise it blocks. The `ruling` is `fail` if any failure blocks, and
else `pass`. It never changes, and nor do the counts `blocking` and `excused`.

A report lists the blocking failures and then the excused ones, each by name. Their causes are worked
out when it's asked for, and never affect the ruling. In a shared build, the cause is the test's
verdict. In a branch build, take the runs that the verdict rests on, on the build's setup. The baseline
is their newest revision that's no newer than the base. For `bad_machine` and `flaky`, take the
verdict's runs on every setup, leave out each failure at a revision newer than any that passed on its
setup, and judge the rest as a verdict does. The first of these applies:

| Cause | When |
|-|-|
| `needs_rebase` | The base is older than the fix that last reinstated the test |
| `already_failing` | There's a baseline, and none of those runs passed at it |
| `bad_machine` | That's the result and it names the build's machine, or that machine's failures on the build's setup are set aside |
| `flaky` | That's the result, and it has a rate for the build's setup |
| `this_change` | There's a baseline |
| `no_baseline` | Otherwise |

## Limits

These follow from the rules above, and may surprise you.

- A failure on a mistyped or retired setup blocks a request for quarantine until the test passes there,
  or that failure leaves the evidence. A setup can only be dropped once the test is in quarantine.
- A machine that's bad on one setup can make a test `flaky` on another that has few runs, since the
  other machines there haven't passed often enough to show it up.
- Blame ignores the order of runs. A machine that passes once and then fails 200 times at that revision
  leaves the test `flaky` until others have passed four times.
- Three machines that go bad together look like flakiness until one of them fails another build.
- A breakage doesn't outlast the 30 days and 10,000 runs, so a test that's broken on a setup that's
  seldom run can become `flaky`.
- A test that has only just turned flaky gets a long probation, since its earlier passes count in its
  rate. After 3,000 passes, and then two failures in four runs, it needs 7,510 passes.
- A test stays in quarantine if the only setup that it has to pass on is retired.
- A change that breaks a flaky test still gets the cause `flaky`, and is excused if that test is in
  quarantine.
- The largest page of a report, which has 100 tests with 10,000 runs each and the longest names, takes
  about 10 seconds.
- No route changes a password, and restarting with a new `ADMIN_PASSWORD` doesn't change the admin's.

## What's proved, and what's only tested

NOTES.md lists ten rules that must always hold, and this section takes them in turn. `stet prove` checks
the proofs, and `stet test --scripts` runs the tests. A run, a pass or a failure here is a shared build's,
except under rules 6 to 8.

Some proofs cover whatever any route can save. Others cover one function, and then it's only tested that
the routes pass it what was sent or stored. They all take it that sign-in and the store work, and don't
look back at data that's already saved. They say nothing of replies, including the list in
`GET /quarantine`, or that a good call succeeds.

### 1. Evidence

It's proved of every route that a request opens, and a quarantine starts, only on a `flaky` verdict at
that moment, with the evidence and rates that it gave. That verdict is of exactly the test's own runs that
Verdicts describes, less those from before the fix that last brought it back.

It's proved of a `flaky` verdict that the test passed and failed on the same revision and setup. Either
one machine did both, or such failures came from two machines. Among the runs that the verdict rests on,
the test hasn't failed on any setup at a revision newer than all that passed there.

A slow model tests that a flaky test is called `flaky`, which of the other verdicts applies, and which
machines are bad. So telling that a machine is bad although it passes some retries is only tested.

### 2. Ownership

It's proved of every route that a quarantine starts only with the owner's approval, and that nobody
approves in another's name. Apart from the owner, only a lead or a manager who's needed at that moment
approves or starts one. Only a quality lead changes a test's owner or features, and nobody makes
themselves the owner of someone else's test.

That only an admin gives out roles is checked before anything is saved, but isn't proved. It's only tested
that an approval happens by its own route, and not as a side effect of another call by the same person.

### 3. Last checks

It's proved of every route that if a quarantine leaves a feature with no cataloged test that blocks
builds, a quality lead other than the owner has agreed to that feature. Owners and features are as the
catalog has them then, and a lead can edit it first.

### 4. Freezes

It's proved of every route that only a release manager starts a quarantine during a freeze, and that only
they start or end a freeze.

### 5. Probation

It's proved of every route that a test returns only from a complete probation, with no failure at its fix
or a newer revision. The fix is an uploaded revision. The count on each setup starts at 0, and grows by
exactly the test's passes that are then stored there, at the fix or a newer revision. A quarantine keeps
the rates that it started with.

It's also proved of every route that a test which fails on a setup in quarantine returns only if it has
passed there since its fix, or that setup was dropped after its last failure there. For a failure at a
revision older than the fix, the passes may have come before it was uploaded. Only a quality lead drops a
setup, and never a test's last, though that needn't be a flaky one. A new request starts with none dropped.

It's proved that a probation is complete just when each setup that isn't dropped has the passes that
Probation gives, so on a flaky setup it's never shorter for a rarer failure. Whatever is dropped, a test
isn't recommended until one setup has as many passes as one of its flaky setups called for.

It's proved that a `flaky` verdict has a rate for each setup where the test passed and failed at one
revision, unless those failures were set aside. Each rate counts every pass on its setup. It has no more
failures than there were at revisions where the test also passed, and no more than there were on that
setup with a build's failures in a row taken as one.

That only the farm adds passes to a probation is checked before anything is saved, but isn't proved. The
1% chance is an estimate. These parts are only tested:
- A rate has the exact number of failures, which leaves out a bad machine's.
- A drop happens only by its own route, and drops the setup that the lead named. That setup stays dropped
  until a shared failure there.
- Only a failure adds a setup, and a later quarantine starts with none added.

### 6. Results

It's proved of every route that results of either kind are never changed or removed, and nor is a test's
history. No run is added to a build after its upload. A shared build's runs, and its revision if that's
new, come after those of earlier builds.

It's proved of the function that records a build that it stores each result once, as it was sent, and no
other run. They're branch runs just if the build has a base. It refuses only a repeated name or an unknown
base.

That only the farm supplies results is checked before anything is saved, but isn't proved. It's only
tested that a build's runs keep the order that they were sent in. Generated builds test that a used name
gets `already_uploaded` for just the same build, going by a SHA-256 fingerprint, and otherwise
`name_in_use`. Generated queries test that an upload with one stores nothing.

### 7. Branches

It's proved of every route that storing a branch build alters no test, shared run, revision or record of
shared failures. Those are all that verdicts, statuses, probations and fixes go by.

### 8. Rulings

It's proved of every route that each new build is stored with a ruling, and that neither the ruling nor
its list of failures changes afterwards. It's proved of the function that records a build that the ruling
is `pass` exactly when every test whose last attempt failed was in quarantine then.

The two counts, and which failures a report lists, in what order, are only tested.

### 9. Blame

It's proved of the function that finds a cause that it gives `this_change` only if the test passed at the
baseline. It never does if the verdict's runs show the test failing on the build's machine and setup, at
a revision where it also passed on that setup. It gives `needs_rebase` exactly when the base is older than
the fix that last reinstated the test.

That a branch's cause is the first in the table that applies is only tested, on generated runs.

### 10. Joining

Nothing is proved of this rule. Generated names test that anyone who can join can be given a role and own
a test.

### Everything else

The rest is only tested. A model of the whole server tests that good requests succeed, and who may reject,
report a fix and reinstate. It also tests which drops are refused, and the statuses, counts, quarantine
list, rulings and reports that callers are shown. Generated names test that every test or build that the
farm can upload can be named in each route.

Examples test who may read, the other replies, the history, data that was saved before there were branch
builds, and what happens in races and crashes. slow/full_report.stet asks for the largest report, and has
to be run by hand.
