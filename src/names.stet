// The texts that callers choose. Names are compared exactly, byte for byte.

pub type TestName = Text where not it.is_blank() and it.size <= 1_000, "must have 1 to 1,000 bytes"

// The name of a feature, a build, a revision, a setup or a machine.
pub type Label = Text where not it.is_blank() and it.size <= 200, "must have 1 to 200 bytes"

pub type Features = List<Label> where it.size <= 100, "can list at most 100 features"

pub type Reason = Text where not it.is_blank() and it.size <= 4_000, "must have 1 to 4,000 bytes"
