// The measurements that the parts of the screen share, in cells.

// The game is laid out on a page of this size, in the middle of the terminal.
pub const columns = 80
pub const rows = 24

// The room that's kept to the left of the family, where the plan names the rows.
pub const left_margin = 6

// How many cells across each place takes up, in the portrait and on the plan.
pub const place_width = 7

// The help and the prints begin on this line, below their titles.
pub const body_top = 2

// The studio has two lines of status, or a question, from here.
pub const status_top = 21

// Every page ends with a line that says which keys work.
pub const keys_line = rows - 1
