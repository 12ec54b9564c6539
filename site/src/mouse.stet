// The browser's numbers for a mouse's buttons. A finger counts as the main one.
pub const main_button = 0
pub const right_button = 2
