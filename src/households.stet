// An apartment's household is the people who may see it and choose for it.
import calls
import server/backend { After, Staff, Tx, User }
import server/members
import server/password_reset
import ./access
import ./account { UserName }
import ./account_mail
import ./state { database, State }

pub data Housemate { key id: Text, name: Text }

export query list(user: User, db: State, apartment_id: Text) -> List<Housemate> {
  pass = access.pass(db, user, apartment_id)
  pass.household(db).map(id => Housemate { id, name: account.name_of(db, id) })
}

// Adds whoever has this address. If they have no password yet, they're mailed a link to choose one.
export mutation add(
  _: Staff,
  apartment_id: Text,
  name: UserName,
  email: Text,
) -> After<Newcomer, ()> {
  account_mail.check_can_send()
  After(Newcomer { apartment_id, name, email: email.trim() })
}

data Newcomer { apartment_id: Text, name: UserName, email: Text }

Newcomer is backend.Change {
  fn save(self, counselor: Staff, edit db: State, edit tx: Tx) {
    pass = access.counselor_pass(db, counselor, @apartment_id)
    user_id = @find_or_invite(counselor, edit db, edit tx)
    db.households.put(pass.key(user_id), tx.now)
  }
}

fn Newcomer.find_or_invite(self, counselor: Staff, edit db: State, edit tx: Tx) -> Text {
  if tx.members.by_name(@email) is some(member) {
    if member.disabled {
      fail calls.invalid("Their account is disabled. Enable it under People first.", field: "email")
    }

    if not member.invited { return member.id }
  }

  invitee = password_reset.invite(edit tx, @email, members.as_staff(counselor), database)
  db.names.put(invitee.id, @name)
  invitee.id
}

// The choices that they made stay.
export mutation remove(counselor: Staff, edit db: State, apartment_id: Text, user_id: Text) {
  pass = access.counselor_pass(db, counselor, apartment_id)
  db.households.remove(pass.key(user_id))
}
