// A flag that's refused has this as its code, if its sender may appeal instead.
pub const may_appeal_code = "may_appeal"
