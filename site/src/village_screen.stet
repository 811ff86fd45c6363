// The village's settings, which an admin changes.
import editing { Draft }
import locale
import widgets/toasts
import ../../src/account
import ../../src/village
import ./layout { Field, Shell }

view VillageScreen() at "/village" in Shell {
  live saved = await Server.village.get()
  live today = await Server.village.today()
  live time_zones = await Server.village.time_zones()
  live is_admin = await Server.account.is_admin()
  var draft = Draft.of(@saved)

  <title>"Village"</title>
  <hgroup>
    <h1>"Village"</h1>
    <p>"Today is {locale.date(@today, :full)} in the village."</p>
  </hgroup>
  <form
    class="card short-form"
    edits={edit @draft}
    key={1}
    on.submit={
      await Server.village.update(form)
      toasts.show("The settings are saved.", kind: :success)
    }
  >
    <Field label="Village name" value={edit @draft.name} required/>
    <Field label="Phone number for residents' questions" type="tel" value={edit @draft.phone}/>
    <label>
      "Time zone, in which each last day ends at midnight"
      <select value={edit @draft.time_zone}>
        for name in @time_zones { <option value={name}>{name.replace("_", " ")}</option> }
      </select>
    </label>
    <Field label="Currency" value={edit @draft.currency} required/>
    if @is_admin {
      <button class="primary">"Save settings"</button>
    } else {
      <p class="muted">"Only an admin can change these."</p>
    }
  </form>
}
