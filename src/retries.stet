// Which submission each retry key saved. The server library decides whether a key is in use, but it
// keeps nothing of a submission's request, so it can't tell a repeat from a different submission.
part of state

// The library keeps a key for a day. Its row here has to outlast that.
const key_use_lifetime = 48h

// A member's id, and a hash of their key, which may be long.
pub type RetryKey = (Text, [u8; 32])

pub fn retry_key(member: Str, key: Str) -> RetryKey { (member, sha256.sha256(key)) }

pub data KeyUse { submission: Text, at: Moment }
pub data KeyUseIndexes { expires: store.Due }

pub KeyUseIndexes is store.Indexes<RetryKey, KeyUse> {
  fn add_keys(edit self, _key: RetryKey, use: KeyUse) { @expires.add(use.at + key_use_lifetime) }
}

pub fn State.remember_key(edit self, key: RetryKey, submission: Str, at: Moment) {
  @key_uses.put(key, KeyUse { submission, at })
}

pub fn State.key_expiries(self) -> store.Times<RetryKey> { @key_uses.times(it => it.expires) }

pub fn State.forget_key(edit self, key: RetryKey) { @key_uses.remove(key) }

// Returns whether a key that's in use saved something other than this. A key from a release that
// had no `key_uses` is taken to have saved this, or its client would send it again under a new one.
pub fn State.key_saved_other(
  self,
  key: RetryKey,
  form: Str,
  edition: Int,
  accepted: Accepted,
) -> Bool {
  use = @key_uses.get(key) else return false
  @submissions.read(use.submission, saved => {
    saved.form != form or saved.edition != edition or saved.answers != accepted.answers
  }) else panic("a submission is never removed")
}
