// What a terminal sends for the keys that don't type a character. Enter is "\r".
pub const up = "\x1b[A"
pub const down = "\x1b[B"
pub const home = "\x1b[H"
pub const end = "\x1b[F"
pub const page_down = "\x1b[6~"
pub const tab = "\t"
pub const back_tab = "\x1b[Z"
pub const escape = "\x1b"
pub const backspace = "\x7f"
pub const ctrl_c = "\x03"
pub const ctrl_z = "\x1a"

// Ctrl-U, which empties a field.
pub const clear = "\x15"

// In the Northfield example, these select Surgical Arm and preview its move to Digital Archives.
pub const try_arm = "{down.repeat(11)}m{down.repeat(3)}"

// These make that move, and reach the destination by End.
pub const move_arm = "{down.repeat(11)}m{end}\r"
