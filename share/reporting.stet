// A late report prices every later game again, so there's a limit to how late one can be.
pub const days_to_report = 14

// How old a game can be when a rejected report of it is withdrawn. Whoever rejected it then needs
// time to report the game themselves.
pub const days_to_withdraw = 7

// Reports are kept for good and every rating goes through them all, so one person can't be allowed
// to pile them up. This leaves room to catch up on seven games a day for two weeks.
pub const reports_per_day = 100
