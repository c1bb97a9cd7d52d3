// People's names, signing in, and a person's own account. Nobody joins without an invitation.
import unicode
import server/backend { Password, Session, Tx, User }
import ./state { database, State }

pub fn name_of(db: State, user_id: Str) -> Text { db.names.get(user_id) else "" }

// Returns their ids. A name stays when its invitation is deleted, but is then free for another.
pub fn people_called(db: State, name: Str, tx: Tx) -> List<Text> {
  db.names.all()
    .to_list()
    .filter(
      ((id, other)) => unicode.name_key(other) == unicode.name_key(name)
        and tx.members.get(id) is not none
    )
    .map(((id, _)) => copy id)
}

export mutation sign_in(edit session: Session, email: Text, password: Password) by anyone {
  safe to repeat

  backend.sign_in(edit session, email, password, database)
}

export mutation change_password(
  edit session: Session,
  user: User,
  old_password: Password,
  new_password: Password,
) {
  backend.change_password(edit session, user, old_password, new_password, database, (_, _) => {})
}
