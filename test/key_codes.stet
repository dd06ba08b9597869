// What a terminal sends for the keys that aren't plain characters. The tests in src/ use these too.

pub const esc = "\x1b"
pub const backspace = "\x7f"
pub const delete = "\x1b[3~"
pub const ctrl_c = "\x03"
pub const ctrl_s = "\x13"
pub const ctrl_z = "\x1a"

pub const up = "\x1b[A"
pub const down = "\x1b[B"
pub const right = "\x1b[C"
pub const left = "\x1b[D"
pub const home = "\x1b[H"
pub const end = "\x1b[F"
pub const page_up = "\x1b[5~"
pub const page_down = "\x1b[6~"

pub const shift_up = "\x1b[1;2A"
pub const shift_down = "\x1b[1;2B"
pub const shift_right = "\x1b[1;2C"
pub const alt_right = "\x1b[1;3C"
pub const shift_tab = "\x1b[Z"
pub const f1 = "\x1bOP"
pub const unknown_key = "\x1b[99~"

// These take the pen to the bottom right.
pub const to_far_corner = "{end}{page_down}"

// Text that the terminal marks as a paste.
pub fn pasted(text: Str) -> Text { "\x1b[200~{text}\x1b[201~" }
