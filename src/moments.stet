// The last Moment that there is, some 18,000 years from now. Arithmetic on times stops there, so
// the claims about times leave it out. No scenario comes near it.
pub const last = Moment.checked_from_micros(1 << 59) else panic("it's a Moment")

expect last + 1us == last
