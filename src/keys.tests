// What a terminal sends for the keys that aren't letters.
pub const up = "\x1b[A"
pub const down = "\x1b[B"
pub const right = "\x1b[C"
pub const left = "\x1b[D"
pub const home = "\x1b[H"
pub const end = "\x1b[F"
pub const tab = "\t"
pub const shift_tab = "\x1b[Z"
pub const enter = "\r"
pub const ctrl_c = "\x03"
pub const ctrl_l = "\x0c"
