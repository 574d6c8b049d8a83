// A refusal that ends at a known time has this as its code, followed by that Moment.
pub const wait_code = "wait_until:"
