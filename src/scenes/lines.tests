// Lines of a file that several scenes share.

pub const ann_line: Text = "ann:100000:65536\n"
pub const bo_line: Text = "bo:165536:65536\n"
pub const cy_line: Text = "cy:231072:65536\n"
pub const overlapping: Text = "ann:100000:65536\nbo:150000:65536\n"
