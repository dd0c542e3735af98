// The most packs that one press can order, receive or cancel.
pub const most_packs = 999
