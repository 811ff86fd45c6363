// What has been decided for an apartment, with the newest first.
import locale
import ../../src/history

pub view HistoryPanel(apartment_id: Text) {
  live loaded = Server.history.list(apartment_id)

  entries = @loaded else return

  if entries.is_empty() {
    <p class="empty">"Choices, orders and changes of date will be listed here."</p>
  }
  <ul class="list history">
    for position, entry in entries key position {
      <li>
        <p><strong>{entry.person}</strong> " {entry.action}."</p>
        <span class="muted">{locale.date(entry.day)}</span>
      </li>
    }
  </ul>
}
