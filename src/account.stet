// Joining, signing in, and a user's own account.
import calls { Edit }
import settings { Given }
import server/backend { Password, Session, Tx, User }
import ../share/direction
import ./door { Door }
import ./state { database, State }
import ./visible

pub type UserName = state.UserName

// An older account may have a name that isn't one of these, and keeps it.
type NewName = UserName where visible.is_readable(it)

fn new_name(name: UserName) -> NewName {
  NewName.of(name)
    else fail calls.invalid("A name needs at least one letter, digit or emoji.", field: "name")
}

export query my_name(user: User, db: State) -> UserName { own_name(db, user.id) }

export mutation rename(edit db: State, edit tx: Tx, name: Edit<UserName>) -> UserName {
  current = own_name(db, tx.user_id)
  chosen = name.over(current)
  if chosen != current { db.names.put(tx.user_id, new_name(chosen)) }
  own_name(db, tx.user_id)
}

// An older account's name may be nothing but direction controls, and a UserName can't be blank.
fn own_name(db: State, user_id: Str) -> UserName {
  saved = db.names.get(user_id) else panic("joining saves a name")
  UserName.of(direction.without_controls(saved)) else "?"
}

// Whether joining takes the door phrase or an invitation.
export query is_door_locked() -> Bool by anyone { Given<Door>.get().is_locked() }

// `pass` is the door phrase or a game's code. No code is mailed first, so that a room full of
// friends can play on a server that has no mail.
export mutation join(
  edit session: Session,
  name: UserName,
  email: Text,
  password: Password,
  pass: Text = "",
) by anyone {
  claim before backend.sign_up(_, _, _, _, _) {
    any Given<Door>.get returned given {
      any Door.check(asked, _, offered) returned _ { asked == given and offered == pass }
    }
  }

  // This comes first, or signing up would tell a stranger whether the address is taken.
  door = Given<Door>.get()
  door.check(database.state(), pass)
  chosen = new_name(name)

  // The closure is in the transaction that adds the user, and the code may have lapsed by then.
  backend.sign_up(edit session, email, password, database, (draft, _) => {
    claim if succeeds { door.check((old draft).state, pass) succeeds }

    door.check(draft.state, pass)
    draft.state.names.insert(draft.tx.user_id, chosen)
  })
}

export mutation sign_in(edit session: Session, email: Text, password: Password) by anyone {
  safe to repeat

  backend.sign_in(edit session, email, password, database)
}

export mutation change_password(
  edit session: Session,
  user: User,
  old_password: Password,
  new_password: Password,
) {
  backend.change_password(edit session, user, old_password, new_password, database, (_, _) => {})
}
