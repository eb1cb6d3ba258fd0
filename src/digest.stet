// Short stand-ins for texts of any length. They're saved, so they have to be the same in every run
// and every release.
import siphash

pub type Digest = Int

const key: [u8; 16] = [0; 16]

// `before` is the digest of whatever these bytes follow.
pub fn digest(bytes: [u8], before: Digest = 0) -> Digest {
  Int.wrap(siphash.siphash13(key, u64.wrap(before), bytes))
}

expect digest("Drain it.") == -6058742394530296500
