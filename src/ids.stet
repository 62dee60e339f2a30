// Each connection has an id that's never used again.
pub type ShopperId = distinct Int
pub type WorkerId = distinct Int
