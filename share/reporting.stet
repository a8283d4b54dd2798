// A late report prices every later game again, so there's a limit to how late one can be.
pub const days_to_report = 14
