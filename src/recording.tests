import codec

const job = Build {
  name: "job",
  revision: "r1",
  setup: "linux",
  machine: "m1",
  results: [Result { test: "pay", outcome: :passed }],
}

// If this changed, the farm would be told to rename a retry, and its results would count twice.
test "a build's fingerprint is the one that earlier releases saved" {
  expect codec.hex(job.fingerprint())
    == "f8934dcc648e33df521905f1c3e8f8cdc1e7ef4b151acdf0aacfbf3ba1fbb06f"
}

test "a build that was saved with no fingerprint is taken for any shared build, but no branch" {
  earlier = Upload { at: Moment.epoch(), fingerprint: none }
  expect refusal_after(earlier, job, job.fingerprint()).code == "already_uploaded"

  branch = Build { ..job, base: "r1" }
  expect refusal_after(earlier, branch, branch.fingerprint()).code == "name_in_use"
}
