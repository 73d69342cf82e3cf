// Whether a build's failures block it. That's decided once, at its upload.
import json { Json }
import ./runs { Revision }

// A test whose last attempt in a build failed.
pub data Failure { test: Text, blocks: Bool }

// What's kept of a build for its report. Only a branch build has a base.
pub data Summary {
  revision: Text,
  base: Revision?,
  setup: Text,
  machine: Text,
  blocking: Int,
  excused: Int,
}

pub type Ruling = passed | failed

pub Ruling is Json {
  passed as "pass"
  failed as "fail"
}

pub fn Summary.ruling(self) -> Ruling {
  if @blocking > 0 { :failed } else { :passed }
}
