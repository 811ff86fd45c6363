// The people who may see an apartment and choose for it.
import avatar { Avatar }
import widgets/dialog
import ../../src/households { Housemate }
import ../../src/people
import ./layout { Field }

pub view HouseholdPanel(apartment_id: Text, is_counselor: Bool) {
  live household = Server.households.list(apartment_id)

  <div class="columns">
    <section class="stack">
      <h2>"Who can choose"</h2>
      if @household is some(housemates) {
        if housemates.is_empty() {
          <p class="empty">"Nobody yet. Add the resident, and anyone who is helping them."</p>
        }
        <ul class="list household">
          for housemate in housemates {
            <HousemateRow
              apartment_id={apartment_id}
              housemate={housemate}
              is_counselor={is_counselor}
            />
          }
        </ul>
        if is_counselor { <InvitationHint housemates={housemates}/> }
      }
      if not is_counselor {
        <p class="muted">
          "If you'd like a relative or a friend to help, ask your counselor to add them."
        </p>
      }
    </section>
    if is_counselor { <NewcomerForm apartment_id={apartment_id}/> }
  </div>
}

view HousemateRow(apartment_id: Text, housemate: Housemate, is_counselor: Bool) {
  fn remove() {
    detail = "They'll no longer see this apartment. The choices that they made will stay."
    if await dialog.confirm(
      "Remove {housemate.name}?",
      detail: detail,
      accept: "Remove",
      is_destructive: true,
    ) {
      await Server.households.remove(apartment_id, housemate.id)
    }
  }

  <li>
    <Avatar name={housemate.name}/>
    <div>
      <p>{housemate.name}</p> if is_counselor { <AccountLine user_id={housemate.id}/> }
    </div>
    if is_counselor {
      <button class="ghost" aria-label="Remove {housemate.name}" on.click={await remove()}>
        "Remove"
      </button>
    }
  </li>
}

// Lets a counselor spot a mistyped address, or an invitation that went unanswered.
view AccountLine(user_id: Text) {
  live everyone = Server.people.list()

  person = @everyone?.first_where(it => it.id == user_id) else return

  <small>
    {person.email}
    if person.is_invited { " · hasn't accepted yet" }
    if person.is_disabled { " · disabled" }
  </small>
}

view InvitationHint(housemates: List<Housemate>) {
  live everyone = Server.people.list()

  people = @everyone else return

  if people.any(person => person.is_invited and housemates.any(it => it.id == person.id)) {
    <p class="muted">
      "An invitation lasts a week. To send a new one, add the person again with the same email address."
    </p>
  }
}

view NewcomerForm(apartment_id: Text) {
  <form
    class="card"
    on.submit={
      await Server.households.add(apartment_id, form)
      form.reset()
    }
  >
    <h2>"Add someone"</h2>
    <p class="muted">
      "If they have no account yet, we'll email them a link to choose a password."
    </p>
    <Field label="Their name" name="name" required autocomplete="off"/>
    <Field label="Their email" name="email" type="email" required autocomplete="off"/>
    <button class="primary">"Add to the household"</button>
  </form>
}
