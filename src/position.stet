// Where a cell stands in a printed row, for the promises that pick one out. Each is named after its
// heading.
pub const longitude = 8
pub const bottle = 9
pub const parameter = 10
pub const value = 11
pub const unit = 12
pub const flag = 13

// --screen adds these.
pub const pressure = 14
pub const pressure_unit = 15
pub const pressure_flag = 16
pub const bottle_flag = 17

// The number of cells in a row of the plain table, and in one that --screen keeps.
pub const plain_size = 14
pub const kept_size = 18
