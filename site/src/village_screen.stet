// The village's settings, which an admin changes.
import editing { Draft }
import locale
import text_search
import widgets/combobox
import widgets/toasts
import ../../src/account
import ../../src/village
import ./layout { Field, Shell }

view VillageScreen() at "/village" in Shell {
  live saved = await Server.village.get()
  live today = await Server.village.today()
  live time_zones = await Server.village.time_zones()
  live is_admin = await Server.account.is_admin()
  var draft = Draft.of(@saved)

  <title>"Village"</title>
  <hgroup>
    <h1>"Village"</h1>
    <p>"Today is {locale.date(@today, :full)} in the village."</p>
  </hgroup>
  <form
    class="card short-form"
    edits={edit @draft}
    key={1}
    on.submit={
      await Server.village.update(form)
      toasts.show("The settings are saved.", kind: :success)
    }
  >
    <Field label="Village name" value={edit @draft.name} required/>
    <Field label="Phone number for residents' questions" type="tel" value={edit @draft.phone}/>
    <TimeZoneField zone={edit @draft.time_zone} names={@time_zones}/>
    <Field label="Currency" value={edit @draft.currency} required/>
    if @is_admin {
      <button class="primary">"Save settings"</button>
    } else {
      <p class="muted">"Only an admin can change these."</p>
    }
  </form>
}

view TimeZoneField(edit zone: Draft<Text>, names: List<Text>) {
  live typed = @zone.text().replace(" ", "_")
  live matches = names.filter(name => text_search.contains(name, @typed))

  <div class="stack" style.gap="0.4rem">
    <label for="time-zone">"Time zone, in which each last day ends at midnight"</label>
    <combobox.Combobox
      id="time-zone"
      form-part={edit @zone}
      text={@zone.text()}
      options={@matches[..min(@matches.size, 50)]}
      on.input={@zone.set(value)}
      on.pick={@zone.set(value)}
    >
      view row(name) { {name} }
    </combobox.Combobox>
  </div>
}
