// The first screen. A counselor gets every apartment, and a resident is taken to their own.
import locale
import router
import ../../src/account
import ../../src/board { Overview }
import ../../src/village
import ./board_table { Board }
import ./layout { Shell }

view HomeScreen() at "/" in Shell {
  live is_counselor = await Server.account.is_counselor()
  live overviews = await Server.board.list()
  live unreached = await Server.board.unreached()
  live today = await Server.village.today()
  live settings = await Server.village.get()

  if @is_counselor {
    <Board overviews={@overviews} unreached={@unreached} today={@today}/>
    if @settings == village.Village {} {
      <p class="alert">
        <span>
          "Deadlines end at midnight UTC until an admin "
          <a href="/village">"sets the village's time zone"</a> "."
        </span>
      </p>
    }
  } else {
    <OwnApartments overviews={@overviews}/>
  }
}

// A relative may be helping with more than one.
view OwnApartments(overviews: List<Overview>) {
  task open_the_only_one {
    run while overviews.size == 1

    router.replace("/apartments/{overviews[0].id}")
  }

  <h1>"Welcome"</h1>
  if overviews.is_empty() {
    <p class="empty">
      "Your apartment will appear here once your move-in counselor adds you to it. Tell them the email address that you signed in with."
    </p>
  }
  <ul class="list">
    for overview in overviews {
      <li>
        <div>
          <a href="/apartments/{overview.id}">{overview.name}</a><small>{overview.residents}</small>
        </div>
        {locale.date(overview.moving_day, :long)}
      </li>
    }
  </ul>
}
