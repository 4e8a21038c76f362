// What all of the readers of Markdown use.

// The bytes from `start` up to `end`.
pub data Span { start: Size, end: Size }

pub const spaces = ascii_set(" \t\r\n")
pub const digit_set = ascii_set("0123456789")
