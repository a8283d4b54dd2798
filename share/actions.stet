// What can be decided about a report.

pub type Action = confirm | reject | withdraw | overturn | throw_out

// These go against someone else's report. The dialog asks for the reason, and the server insists.
pub fn Action.needs_reason(self) -> Bool { self is :reject | :overturn | :throw_out }
