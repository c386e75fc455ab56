// Destructible worlds of sand, water, oil and fire for games.

pub module
