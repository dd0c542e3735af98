// The most spares that one supply can keep.
pub const most_spares = 99
