// A fake eventually consistent store for tests, which gives the most awkward answers that the
// chosen guarantees allow.

pub module
