// A build, as the farm sends it.
import json { Json }
import sha256
import ./names { Label, TestName }
import ./runs { Outcome }
import ./state { Fingerprint }

pub data Result { test: TestName, outcome: Outcome }

// A build is saved in one change, which has to fit in the store's limits on size and time.
pub type Results = List<Result> where it.size <= 5_000, "can list at most 5,000 results"

// A test that was retried is listed once for each attempt, in order.
pub data Build is Json {
  name: Label,
  revision: Label,
  base: Label? = none,  // for a branch build, the shared revision that its change was made on
  setup: Label,
  machine: Label,
  results: Results,
}

// Fingerprints are saved, so if this JSON changed, a retry of an older build would look different.
// A shared build's JSON has no `base`, not even a null.
pub fn Build.fingerprint(self) -> Fingerprint { sha256.sha256(json.encode(self)) }
