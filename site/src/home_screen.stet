// The first screen, which lists the apartments that the user may see.
import locale
import ../../src/account
import ../../src/apartments
import ./apartment_forms { NewApartmentForm }
import ./layout { Shell }

view HomeScreen() at "/" in Shell {
  live is_counselor = await Server.account.is_counselor()
  live overviews = await Server.apartments.list()
  var is_adding = false

  <header>
    <h1>"Apartments"</h1>
    if @is_counselor {
      <button class="primary" on.click={@is_adding = true}>"Add an apartment"</button>
    }
  </header>
  <ul class="list">
    for overview in @overviews {
      <li>
        <p>
          <a href="/apartments/{overview.id}">{overview.details.name}</a>
          ": {locale.date(overview.moving_day)}"
        </p>
      </li>
    }
  </ul>
  if @is_adding { <NewApartmentForm on.close={@is_adding = false}/> }
}
