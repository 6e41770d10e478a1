// How long the worker waits for a silent unit. The charge that's set aside, the end of loading
// ahead, a late try back and the final version check all allow for one such wait, so they follow
// from this.
//
// Claims and tests spell out the 30 themselves, so that a slip here can't go unnoticed.
pub const patience_seconds = 30
