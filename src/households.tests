import test_tabs { css }
import server/scenarios { anonymous, checkpoint }
import ./account { joined, mailed_code, signed_in }
import ./helpers { empty_home }
import ./main { play }
import ./reset
import ./people { id_of }
import ./board

with scenarios

test "a counselor invites a relative, who sees the apartment until they're removed" with test_tabs {
  play(() => {
    home = empty_home()
    (office, since) = (home.counselors_tab("household"), checkpoint())
    office.type("Their name", "Dana")
    office.type("Their email", "dana@example.com")
    office.click("Add to the household")
    expect office.texts(css(".household p")).sorted() == ["Dana", "ruth"]
    expect office.texts(css(".household small")).sorted()
      == ["dana@example.com · hasn't accepted yet", "ruth@example.com"]

    anonymous().send(Server.reset.set_password(mailed_code("dana", since), "a-password"))
    dana = signed_in("dana")
    expect dana.send(Server.board.list()).map(it => it.id) == [copy home.id]

    office.click("Remove Dana")
    office.click("Remove")
    expect dana.send(Server.board.list()).is_empty()
    expect dana.send(Server.households.list(home.id)) fails e and e.kind is :not_found
  })
}

test "a stranger can't see a household or join it, and a resident can't add to it" {
  play(() => {
    (home, mal) = (empty_home(), joined("mal"))
    expect mal.send(Server.households.list(home.id)) fails e and e.kind is :not_found
    adding = Server.households.add(home.id, "mal", "mal@example.com")
    expect mal.send(adding) fails e and e.kind is :forbidden
    expect home.ruth.send(adding) fails e and e.kind is :forbidden
  })
}

test "adding someone again doesn't rename them or list them twice" {
  play(() => {
    home = empty_home()
    home.cora.send(Server.households.add(home.id, "Mrs. Okafor", "RUTH@example.com"))
    expect home.ruth.send(Server.households.list(home.id)).map(it => it.name) == ["ruth"]
  })
}

test "someone whose invitation is withdrawn leaves the household" {
  play(() => {
    home = empty_home()
    home.cora.send(Server.households.add(home.id, "Dana", "dana@example.com"))
    household = home.cora.send(Server.households.list(home.id))
    dana = household.first_where(it => it.name == "Dana") else panic("she was just added")
    home.cora.send(Server.people.withdraw(dana.id))
    expect home.cora.send(Server.households.list(home.id)).map(it => it.name) == ["ruth"]
  })
}

test "a counselor is told to enable a disabled account, whether or not its invitation was accepted" {
  play(() => {
    home = empty_home()
    home.add_person("dana")
    name = each("ruth", "dana")
    home.cora.send(Server.people.set_disabled(id_of(home.cora, name), true))
    adding = Server.households.add(home.id, name, "{name}@example.com")
    expect home.cora.send(adding) fails e
      and e.message == "Their account is disabled. Enable it under People first."

    home.cora.send(Server.people.set_disabled(id_of(home.cora, name), false))
    expect home.cora.send(adding) succeeds
  })
}
