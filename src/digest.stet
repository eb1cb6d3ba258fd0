// Short stand-ins for texts of any length. They're saved, so they have to be the same in every run
// and every release.
import siphash

pub type Digest = u64

const key: [u8; 16] = [0; 16]

// `before` is the digest of whatever these bytes follow.
pub fn digest(bytes: [u8], before: Digest = 0) -> Digest { siphash.siphash13(key, before, bytes) }

expect digest("Drain it.") == 12388001679179255116
