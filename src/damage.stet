// The failure of every reader of an archive's bytes.

pub data Damaged {}
