// The sizes that a game has to keep within. The server enforces them, and the page explains them.

pub const min_players = 3
pub const max_players = 12

// A round uses ten words. With no more than that, a host who was guessing would know the other
// list, as the five words of the pool that aren't on their own.
pub const min_pool = 20
pub const max_pool = 500

// A lap has ten words to spare too, or its last round's lists could be worked out.
pub fn min_lap_pool(round_count: Int) -> Int { 10 * round_count + 10 }

pub const max_rounds = 100

// Finished games and rematches count too, since they take as much memory.
pub const max_hosted_games = 50
