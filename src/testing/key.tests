// What a terminal sends for each key that the tests press. Enter is "\r", and Tab is "\t".
pub const escape = "\x1b"
pub const up = "\x1b[A"
pub const down = "\x1b[B"
pub const right = "\x1b[C"
pub const left = "\x1b[D"
pub const ctrl_left = "\x1b[1;5D"
pub const home = "\x1b[H"
pub const page_down = "\x1b[6~"
pub const back_tab = "\x1b[Z"
pub const f1 = "\x1bOP"
pub const ctrl_c = "\x03"
pub const ctrl_j = "\n"
pub const ctrl_r = "\x12"
pub const ctrl_z = "\x1a"

// These are named for what they do in a box.
pub const to_start = "\x01"  // Ctrl-A
pub const to_end = "\x05"    // Ctrl-E
pub const back = "\x02"      // Ctrl-B
pub const backspace = "\x7f"
pub const delete = "\x1b[3~"
pub const erase_word = "\x17"    // Ctrl-W
pub const erase_before = "\x15"  // Ctrl-U
pub const erase_after = "\x0b"   // Ctrl-K
pub const yank = "\x19"          // Ctrl-Y
pub const undo = "\x1f"          // Ctrl-_

// Some terminals send the box's undo as Ctrl-/ or Ctrl--, and only those can send its redo.
pub const undo_slash = "\x1b[47;5u"
pub const undo_hyphen = "\x1b[45;5u"
pub const redo = "\x1b[63;5u"

// Most terminals send Alt with a key as Esc and that key. Some have codes of their own.
pub fn alt(plain: Str) -> Text { escape + plain }

pub const alt_left = "\x1b[1;3D"
pub const alt_right = "\x1b[1;3C"

pub const other_alt_codes: List<Text> = [
  "\x1b[1;3A", "\x1b[1;3B", "\x1b[1;3H", "\x1b[1;3F",  // Up, Down, Home and End
  "\x1b[13;3u", "\x1b[27;3u", "\x1b[3;3~",             // Enter, Esc and Delete
]

pub fn click(column: Int, row: Int) -> Text { "\x1b[<0;{column};{row}M" }
pub fn wheel_down(column: Int, row: Int) -> Text { "\x1b[<65;{column};{row}M" }

const paste_start = "\x1b[200~"
const paste_end = "\x1b[201~"

pub fn paste(text: Str) -> Text { "{paste_start}{text}{paste_end}" }

// The text that a paste or a plain key puts in a box.
pub fn text_of(sent: Str) -> Str { sent.trim_prefix(paste_start).trim_suffix(paste_end) }
