import test_tabs
import server/scenarios { anonymous, checkpoint, start }
import ./book
import ./main { play }
import ./people
import ./reset
import ./support/accounts { id_of, invited, mailed_code, signed_in }
import ./support/actions { cover, open_book }

test "a bookkeeper invites another, demotes them, and disables them" with scenarios, test_tabs {
  play(() => {
    (office, since) = (signed_in("beth").open_tab("/account"), checkpoint())
    office.click("People")
    office.type("Their name", "ann")
    office.type("Their email", "ann@example.com")
    office.type("Their role", "bookkeeper")
    office.click("Invite")
    anonymous().send(Server.reset.set_password(mailed_code("ann", since), "a-password"))

    ann = signed_in("ann")
    expect ann.send(Server.people.list()).size == 2
    office.click("Make ann@example.com staff")
    expect ann.send(Server.people.list()) fails e and e.kind is :forbidden
    office.click("Disable ann@example.com")
    expect ann.send(Server.people.list()) fails e and e.kind is :signed_out
  })
}

test "staff can't invite, promote or disable anyone" with scenarios {
  play(() => {
    ((ann, ann_id), (_, bo_id)) = (invited("ann"), invited("bo"))
    inviting = Server.people.invite("cy", "cy@example.com", :staff)
    expect ann.send(inviting) fails e and e.kind is :forbidden
    expect ann.send(Server.people.set_role(ann_id, :bookkeeper)) fails e and e.kind is :forbidden
    expect ann.send(Server.people.set_disabled(bo_id, true)) fails e and e.kind is :forbidden
  })
}

test "a bookkeeper can disable another, even the first, but not themselves" with scenarios {
  play(() => {
    ((ann, ann_id), first) = (invited("ann", :bookkeeper), signed_in("beth"))
    ann.send(Server.people.set_disabled(id_of(ann, "beth"), true))
    expect first.send(Server.people.list()) fails e and e.kind is :signed_out
    expect ann.send(Server.people.set_disabled(ann_id, true)) fails e and e.kind is :forbidden
  })
}

test "the bookkeeper can't make a second Ann, and write in her name" with scenarios {
  play(() => {
    _ = invited("Ann")
    expect signed_in("beth").send(Server.people.invite("Ann", "beth2@example.com", :staff)) fails e
      and e.message.starts_with("Someone here already has that name.")
  })
}

type Naming = invite(Spelling) | open_book(Spelling) | add_admin | disable_last | withdraw_last

table Spelling | text: Name {
  ann          | "Ann"
  capitals     | "ANN "
  bo           | "Bo"
  title        | "Bookkeeper"
}

test "no two accounts ever share a name, however they came by it" (steps: List<Naming>)
    with scenarios {
  set_time_limit(5m)
  play(() => {
    beth = signed_in("beth")
    for i, step in steps {
      (before, email) = (beth.send(Server.people.list()), "person{i}@example.com")
      last = copy before[before.size - 1].id
      match step {
        :invite(spelling) => {
          is_free = before.all(it => key_of(it.name) != key_of(spelling.text))
          reply = beth.post_call(Server.people.invite(spelling.text, email, :staff))
          expect (reply.status() == 200) == is_free
        }
        :open_book(spelling) =>
          _ = beth.post_call(Server.book.open(spelling.text, cover("UTC", "2027-03-01")))
        :add_admin => {
          start(["ADMIN_EMAIL={email}"])
          expect beth.send(Server.people.list()).size == before.size + 1
        }
        :disable_last => _ = beth.post_call(Server.people.set_disabled(last, true))
        :withdraw_last => _ = beth.post_call(Server.people.withdraw(last))
      }

      names = beth.send(Server.people.list()).map(it => key_of(it.name))
      expect Set.of(names).size == names.size
    }
  })
}

fn key_of(name: Str) -> Text { name.trim().lower_ascii() }
