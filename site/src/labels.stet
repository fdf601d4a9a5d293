// Shows a game's people by their labels, which src/labels.stet makes.
import avatar { Avatar }
import ../../share/direction
import ../../src/game_view { GameView }

// This also knows the people who have played a round and then left.
pub fn label_in(game: GameView, user_id: Str) -> Text { game.names.get(user_id) else "Someone" }

// This gives "bo (2)" the initials B2, and not B(.
pub view PlayerAvatar(label: Str) {
  <Avatar name={direction.without_controls(label).replace(" (", " ")}/>
}
