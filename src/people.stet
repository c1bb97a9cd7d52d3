// What the bookkeeper does to other people's accounts. Bookkeepers can demote or disable each
// other, but nobody can change their own account, so one is always left.
//
// Nothing here sets a password or an address, since whoever can do that can write in anyone's name.
// People choose their own passwords, by a link that's mailed to them.
import calls
import server/backend { After, Tx, User }
import server/members
import server/password_reset
import ./account
import ./account_mail
import ./roles { Bookkeeper, Role }
import ./state { database, Name, State }

// If the role went to whoever came first, a stranger could take over a new server. If no bookkeeper
// can sign in, a new ADMIN_EMAIL adds another, who can then disable the old ones.
pub fn add_first_bookkeeper() {
  members.add_admin_from_env_with(
    "ADMIN_EMAIL",
    "ADMIN_PASSWORD",
    database,
    Role.bookkeeper.rank(),
    (draft, added) => {
      name = free_title(draft.state, draft.tx)
      draft.state.names.insert(added.id, name)
    },
  )
}

// Gives "Bookkeeper", or else "Bookkeeper 2" and so on.
fn free_title(db: State, tx: Tx) -> Name {
  var title = "Bookkeeper", number = 1
  while not account.people_called(db, title, tx).is_empty() {
    number += 1
    title = "Bookkeeper {number}"
  }

  Name.of(title) else panic("that's a name")
}

pub data Person {
  key id: Text,
  name: Text,
  email: Text,
  role: Role,
  is_invited: Bool,
  is_disabled: Bool,
  may_change: Bool,
}

export query list(bookkeeper: Bookkeeper) -> List<Person> {
  database.members().list().items.map(member => Person {
    id: member.id,
    name: account.name_of(database.state(), member.id),
    email: member.name,
    role: roles.with_rank(member.role),
    is_invited: member.invited,
    is_disabled: member.disabled,
    may_change: member.id != bookkeeper.id,
  })
}

pub data Colleague { key id: Text, name: Text }

// Those who can be ticked as on duty. Any of the staff may read this.
export query colleagues(_: User) -> List<Colleague> {
  working = database.members().list().items.filter(member => not member.disabled)
  working.map(it => Colleague { id: it.id, name: account.name_of(database.state(), it.id) })
}

// Adds someone, and mails them a link. Until they've used it, inviting them again sends a new one.
// Checking the mail settings needs a port, which a transaction can't use. So this returns `After`,
// and Invitation's `save` is the transaction.
export mutation invite(
  _: Bookkeeper,
  name: Name,
  email: Text,
  role: Role,
) -> After<Invitation, ()> {
  account_mail.check_can_send()
  After(Invitation { name, email, role })
}

data Invitation { name: Name, email: Text, role: Role }

Invitation is backend.Change {
  fn save(self, bookkeeper: Bookkeeper, edit db: State, edit tx: Tx) {
    member = password_reset.invite(edit tx, @email, members.as_staff(bookkeeper), database)
    members.set_role(edit tx, member.id, @role.rank(), members.as_staff(bookkeeper), database)

    // A count may already say that they were on duty, even in a month that's closed.
    invited_as = db.names.get(member.id) else return db.names.insert(member.id, @name)
    if invited_as != @name {
      fail calls.invalid(
        "They were invited as {invited_as}. Use that name, or delete that invitation first.",
        field: "name",
      )
    }
  }
}

// Removes someone who hasn't accepted, which ends their link and frees their address. Their name
// stays, since a count may already say that they were on duty.
export mutation withdraw(bookkeeper: Bookkeeper, edit _db: State, edit tx: Tx, id: Text) {
  members.withdraw_invitation(edit tx, id, members.as_staff(bookkeeper), database)
}

export mutation set_role(
  bookkeeper: Bookkeeper,
  edit _db: State,
  edit tx: Tx,
  id: Text,
  role: Role,
) {
  members.set_role(edit tx, id, role.rank(), members.as_staff(bookkeeper), database)
}

// For someone who has left. They're signed out and can't sign in, and their lines stay.
export mutation set_disabled(
  bookkeeper: Bookkeeper,
  edit _db: State,
  edit tx: Tx,
  id: Text,
  is_disabled: Bool,
) {
  if is_disabled {
    members.disable(edit tx, id, members.as_staff(bookkeeper), database)
  } else {
    members.enable(edit tx, id, members.as_staff(bookkeeper), database)
  }
}
