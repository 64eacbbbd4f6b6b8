// What a terminal sends for each key. Tests write Enter as \r and Tab as \t.

pub const escape = "\x1b"
pub const backspace = "\x7f"
pub const delete = "\x1b[3~"
pub const up = "\x1b[A"
pub const down = "\x1b[B"
pub const right = "\x1b[C"
pub const left = "\x1b[D"
pub const home = "\x1b[H"
pub const end = "\x1b[F"
pub const page_up = "\x1b[5~"
pub const page_down = "\x1b[6~"

pub const shift_up = "\x1b[1;2A"
pub const shift_down = "\x1b[1;2B"
pub const shift_right = "\x1b[1;2C"
pub const shift_home = "\x1b[1;2H"
pub const shift_tab = "\x1b[Z"

// Some terminals send these. Others send Esc and then the key, as all do for Alt and a letter.
pub const alt_up = "\x1b[1;3A"
pub const alt_down = "\x1b[1;3B"
pub const alt_home = "\x1b[1;3H"
pub const alt_page_down = "\x1b[6;3~"
pub const alt_shift_up = "\x1b[1;4A"
pub const alt_shift_home = "\x1b[1;4H"

pub const ctrl_left = "\x1b[1;5D"
pub const ctrl_shift_left = "\x1b[1;6D"
pub const ctrl_a = "\x01"
pub const ctrl_c = "\x03"
pub const ctrl_l = "\x0c"
pub const ctrl_v = "\x16"
pub const ctrl_w = "\x17"
pub const ctrl_x = "\x18"
pub const ctrl_z = "\x1a"

// What a terminal that marks its pastes sends for one.
pub fn paste(text: Str) -> Text { "\x1b[200~{text}\x1b[201~" }
