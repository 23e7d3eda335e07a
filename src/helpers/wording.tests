// The app's messages that tests look for again and again.
pub const changed_elsewhere = "This draft has been changed in another tab or on another device."
pub const gone_elsewhere = "This draft has been published or deleted elsewhere."
pub const no_such_draft = "You have no such draft. It may have been published or deleted."
pub const workshop_is_full = "You have 50 drafts. Publish or delete one first."
pub const not_closed = "This puzzle can be copied once it has closed."
pub const runs_to_its_deadline = "A season's round runs to its deadline."
