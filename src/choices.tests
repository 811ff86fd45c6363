// These call the server directly, as anyone could.
import calls { ExportCall }
import tasks
import server/scenarios { TestClient, anonymous, stored_rows, wait }
import ./account { joined }
import ./helpers { furnished_home, set_time_zone }
import ./main { play }
import ./plans

with scenarios

test "an option is refused once its last day has passed, even for a counselor" {
  play(() => {
    home = furnished_home()
    for person in [copy home.ruth, copy home.cora] {
      expect person.send(home.choosing("Carpet", "Hand-tufted")) fails e
        and e.message.ends_with("The last day for it was February 28, 2027.")
    }
  })
}

test "a last day ends at the village's midnight" {
  play(() => {
    home = furnished_home()
    set_time_zone("America/Chicago")

    wait(68h + 30m)  // It's now 23:30 on March 3 in Chicago, and March 4 in UTC.
    home.choose("Carpet", "Sage wool")
    home.choose("Carpet", "Quick vinyl")
    from_last_night = home.choosing("Carpet", "Sage wool")
    wait(1h)
    expect home.ruth.send(from_last_night) fails e
      and e.message.contains("can't be ready by moving day")
  })
}

test "only a counselor can fall back to a standard that no longer fits" {
  play(() => {
    home = furnished_home()
    home.choose("Carpet", "Quick vinyl")
    wait(24h * 5)
    withdrawing = Server.choices.withdraw(home.seen("Carpet"))
    expect home.ruth.send(withdrawing) fails e and e.message.starts_with("It's too late to go back")
    home.cora.send(withdrawing)
    expect home.outcome("Carpet") == "Oatmeal loop: defaulted, 1 late"
  })
}

test "a stranger can't see a plan or choose for it" {
  play(() => {
    (home, mal) = (furnished_home(), joined("mal"))
    expect mal.send(Server.plans.get(home.id)) fails e and e.kind is :not_found
    expect mal.send(home.choosing("Paint", "Sky blue")) fails e and e.kind is :not_found
    expect anonymous().send(home.choosing("Paint", "Sky blue")) fails e and e.kind is :signed_out
  })
}

// ## What a call leaves on the disk

// This counts the store's own tables too, which keep each mutation's reply or refusal for a while.
fn bytes_saved_by<T: Owned>(caller: TestClient, call: ExportCall<T>) -> Int {
  before = stored_rows().sum(row => row.key.size + row.value.size)
  _ = caller.post_call(call)
  stored_rows().sum(row => row.key.size + row.value.size) - before
}

type Copies = Int where 0 <= it <= 400

test "a resident's call that chooses nothing saves under 1 KB, whatever it sends" (
  drawn: Standing,
  copies: Copies,
) {
  set_time_limit(3m)
  play(() => {
    home = furnished_home()
    wait(5s)
    (paint, long) = (home.decision("Paint"), "x".repeat(1000))
    for shown in [
      Standing { ..drawn, apartment_id: home.id },
      Standing { ..drawn, apartment_id: home.id, category_id: paint.id, selected_id: long },
      Standing { ..paint.standing, category_name: long },
      Standing { ..paint.standing, category_id: long },
      Standing { ..paint.standing, apartment_id: long },
    ] {
      taking = Server.choices.take_standards(shown.apartment_id, List.filled(copies, shown))
      expect bytes_saved_by(home.ruth, taking) < 1000
      for option_id in [copy long, copy paint.standard.id] {
        expect bytes_saved_by(home.ruth, Server.choices.choose(Seen.of(shown), option_id)) < 1000
      }

      expect bytes_saved_by(home.ruth, Server.choices.withdraw(Seen.of(shown))) < 1000
    }

    expect home.actions() == []
  })
}
