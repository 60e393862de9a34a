// The command's exit codes, apart from the 2 that `cli.report` gives for a wrong option.
//
// The claims spell out their numbers, so that a slip here can't change them too.

pub const passed: u8 = 0
pub const write_escaped: u8 = 1
pub const no_report: u8 = 3  // The run was interrupted, or its report couldn't be written.

// Stet's runtime uses these two for the same causes.
pub const panicked: u8 = 101
pub const out_of_memory: u8 = 102
