// Who may make an account. If the setting DOOR_PHRASE is there, it takes that phrase or an
// invitation.
import error
import settings
import sha256 { constant_time_eq, sha256 }
import ../share/limits { max_players }
import ./invite_codes
import ./state { State }

const min_phrase_length = 16

// This has only the phrase's hash, so nothing can show the phrase.
pub type Door { phrase_hash: [u8; 32]? }

pub fn from_settings() -> Door {
  // `settings` takes an empty value for an unset one, which would leave the door open.
  if not settings.has("DOOR_PHRASE") and not Env.names().has("DOOR_PHRASE") {
    return Door { phrase_hash: none }
  }

  if settings.secret("DOOR_PHRASE") is some(phrase)
      and phrase.expose().char_count() >= min_phrase_length {
    return Door { phrase_hash: sha256(phrase.expose().bytes) }
  }

  fail settings.invalid(
    "DOOR_PHRASE",
    "needs at least {min_phrase_length} characters, or strangers could guess it",
  )
}

pub fn Door.is_locked(self) -> Bool { @phrase_hash is not none }

// `pass` is the phrase, or a game's code.
pub fn Door.check(self, db: State, pass: Str) {
  claim succeeds
    == (@phrase_hash is none or @phrase_hash == sha256(pass.bytes) or is_invitation(db, pass))

  // A stranger can't tell a wrong guess from the code of a game that's finished or full.
  claim if fails refusal { identical(refusal, turned_away()) }

  hash = @phrase_hash else return
  if not constant_time_eq(hash, sha256(pass.bytes)) and not is_invitation(db, pass) {
    fail turned_away()
  }
}

fn is_invitation(db: State, code: Str) -> Bool {
  claim if result {
    any id: Text {
      db.games.row(id) is some(game)
        and invite_codes.key(game.code) == invite_codes.key(code)
        and not game.is_finished
        and db.seats.count_in(:under(id)) < max_players
    }
  }

  (id, game) = db.games.find(it => it.code, invite_codes.key(code)) else return false
  not game.is_finished and db.seats.count_under(id) < max_players
}

fn turned_away() -> error.Error {
  error.forbidden(
    "To create an account, you need the door phrase or an invitation to an open game."
  )
}
