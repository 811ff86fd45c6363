// What has been decided for an apartment, with the newest first.
import locale
import ../../src/history { Page }

pub view HistoryPanel(apartment_id: Text) {
  live latest = Server.history.list(apartment_id, none)
  var asked_for = Page { entries: [], has_older: false }

  fn show_older(shown: Page) {
    older = await Server.history.list(apartment_id, shown.entries.last()?.id)
    @asked_for = Page { ..older, entries: shown.entries + older.entries }
  }

  page = continued(@latest else return, @asked_for)

  if page.entries.is_empty() {
    <p class="empty">"Choices, orders and changes of date will be listed here."</p>
  }
  <ul class="list history">
    for entry in page.entries {
      <li>
        <p><strong>{entry.person}</strong> " {entry.action}."</p>
        <span class="muted">{locale.date(entry.day)}</span>
      </li>
    }
  </ul>
  if page.has_older {
    <p><button on.click={await show_older(page)}>"Show older entries"</button></p>
  }
}

// The latest entries follow changes, and the older ones carry on from where those end. If so many
// have been added that the two no longer meet, the older ones have to be asked for again.
fn continued(latest: Page, asked_for: Page) -> Page {
  last = latest.entries.last() else return latest
  position = asked_for.entries.find_where(entry => entry.id == last.id) else return latest
  Page { ..asked_for, entries: latest.entries + asked_for.entries[position + 1..] }
}
