// The sizes that a game has to keep within. The server enforces them, and the page explains them.

pub const min_players = 3
pub const max_players = 12

// A round uses ten words. With no more than that, a host who was guessing would know the other
// list, as the five words of the pool that aren't on their own.
pub const min_pool = 20
pub const max_pool = 500

pub const max_rounds = 100

// Finished games and rematches count too, since they take as much memory.
pub const max_hosted_games = 50
