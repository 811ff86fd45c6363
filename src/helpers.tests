// What the tests share. Every scene starts on Monday, March 1, 2027, just after 09:00 UTC.
import calls { Edit, ExportCall, Seen }
import test_tabs { BrowserTab }
import time { Date }
import server/scenarios { Checkpoint, TestClient, checkpoint, last_as_reply, wait }
import ./account { joined, signed_in }
import ./apartments { Contents, Details }
import ./catalog
import ./choices
import ./decisions { Decision, Offer, Standing }
import ./history
import ./households
import ./moving_date
import ./option { Option }
import ./orders
import ./people { invited }
import ./plans { Plan }
import ./village { Village }

pub fn day(text: Str) -> Date { Date.parse(text) else panic("that isn't a date") }

pub fn edit_village(edited: fn(Village) -> Village) {
  admin = signed_in("admin")
  saved = admin.send(Server.village.get())
  _ = admin.send(Server.village.update(Edit.of(saved, edited(saved))))
}

pub fn set_time_zone(time_zone: Str) { edit_village(it => Village { ..it, time_zone }) }

// An apartment, with its counselor and its resident.
pub data Home { id: Text, cora: TestClient, ruth: TestClient }

// Ruth moves into Willow 12 on April 30, which is 60 days away.
pub fn empty_home() -> Home {
  ((cora, _), ruth) = (invited("cora", :counselor), joined("ruth"))
  home = Home { id: add_apartment(cora, "Willow 12", "Ruth Okafor", "2027-04-30"), cora, ruth }
  home.add_person("ruth")
  home
}

pub fn add_apartment(counselor: TestClient, name: Str, residents: Str, moving_day: Str) -> Text {
  counselor.send(Server.apartments.add(Details { name, residents }, day(moving_day), :empty))
}

// Adds these options, whose last days are:
// - Carpet: Oatmeal loop (standard) March 5, Sage wool March 3, Quick vinyl April 20, and
//   Hand-tufted February 28, which has passed.
// - Paint: Warm white (standard) April 23, and Sky blue April 9.
pub fn furnished_home() -> Home {
  home = empty_home()
  home.add_category("Carpet", [
    Option { name: "Oatmeal loop", lead_days: 56 },
    Option { name: "Sage wool", lead_days: 58, extra_cost: 900 },
    Option { name: "Quick vinyl", lead_days: 10, extra_cost: 120.50 },
    Option { name: "Hand-tufted", lead_days: 61, extra_cost: 2500 },
  ])
  home.add_category("Paint", [
    Option { name: "Warm white", lead_days: 7 },
    Option { name: "Sky blue", lead_days: 21, extra_cost: 180 },
  ])
  home
}

// Sky blue is chosen and ordered today, so it's ready on March 22.
pub fn home_awaiting_paint() -> Home {
  home = furnished_home()
  home.choose("Paint", "Sky blue")
  home.order("Paint")
  home
}

// Adds an apartment with the same counselor, and with no options or household yet.
pub fn Home.another(self, name: Str, residents: Str, moving_day: Str) -> Home {
  Home { ..self, id: add_apartment(@cora, name, residents, moving_day) }
}

pub fn Home.next_door(self) -> Home { @another("Willow 13", "Sam Lee", "2027-05-14") }

// Adds someone to the household, which invites them if they have no account.
pub fn Home.add_person(self, name: Str) {
  @cora.send(Server.households.add(@id, name, "{name}@example.com"))
}

// Has them create an account first, and returns them signed in.
pub fn Home.add_new_user(self, name: Str) -> TestClient {
  user = joined(name)
  @add_person(name)
  user
}

// The first option is the standard.
pub fn Home.add_category(self, name: Str, options: [Option]) {
  category_id = @cora.send(Server.catalog.add_category(@id, name, options[0]))
  for option in options[1..] {
    _ = @cora.send(Server.catalog.add_option(@id, category_id, option))
  }
}

pub fn Home.plan(self) -> Plan { @ruth.send(Server.plans.get(@id)) }

// Both of them sign in again, since a session lasts only 30 days.
pub fn Home.wait_until(edit self, text: Str) {
  wait(24h * time.days_between(@plan().today, day(text)))
  (@cora, @ruth) = (signed_in("cora"), signed_in("ruth"))
}

pub fn Home.decision(self, category: Str) -> Decision {
  @plan().decisions.first_where(it => it.name == category) else panic("there's no such category")
}

pub fn Home.offer(self, category: Str, option: Str) -> Offer {
  @decision(category).offers.first_where(it => it.option.name == option)
    else panic("there's no such option")
}

// The category as a screen that was drawn now would have it.
pub fn Home.seen(self, category: Str) -> Seen<Standing> { Seen.of(@decision(category).standing) }

// What's selected, as in "Sage wool: ordered", or "Sage wool: ordered, 3 late".
pub fn Home.outcome(self, category: Str) -> Text {
  Decision { selected, standing, .. } = @decision(category)
  lateness = if standing.days_late > 0 { ", {standing.days_late} late" } else { "" }
  "{selected.option.name}: {standing.stage.name}{lateness}"
}

// What the latest entries in the history say, with the newest first.
pub fn Home.actions(self) -> List<Text> {
  @ruth.send(Server.history.list(@id, none)).entries.map(entry => entry.action)
}

pub fn Home.choosing(self, category: Str, option: Str) -> ExportCall<()> {
  Server.choices.choose(@seen(category), @offer(category, option).id)
}

pub fn Home.choose(self, category: Str, option: Str) { @ruth.send(@choosing(category, option)) }

// The call that a confirmation which listed these categories now would make.
pub fn Home.taking_standards(self, categories: [Str]) -> ExportCall<Set<Text>> {
  Server.choices.take_standards(@id, categories.map(name => @decision(name).standing))
}

pub fn Home.ids_of(self, categories: [Str]) -> Set<Text> {
  Set.of(categories.map(name => @decision(name).id))
}

// The order is dated today, unless it's given a day.
pub fn Home.ordering(self, category: Str, on: Str? = none) -> ExportCall<()> {
  Server.orders.place(@seen(category), on.map(text => day(text)) else @plan().today)
}

pub fn Home.order(self, category: Str, on: Str? = none) { @cora.send(@ordering(category, on: on)) }

pub fn Home.cancel(self, category: Str) { @cora.send(Server.orders.cancel(@seen(category))) }

pub fn Home.promising(self, category: Str, promised: Str?) -> ExportCall<()> {
  Server.orders.promise(@seen(category), promised.map(text => day(text)))
}

pub fn Home.promise(self, category: Str, promised: Str?) {
  @cora.send(@promising(category, promised))
}

pub fn Home.installing(self, category: Str, on: Str) -> ExportCall<()> {
  Server.orders.install(@seen(category), day(on))
}

pub fn Home.install(self, category: Str, on: Str) { @cora.send(@installing(category, on)) }

pub fn Home.undo_installation(self, category: Str) {
  @cora.send(Server.orders.undo_installation(@seen(category)))
}

pub fn Home.rename(self, category: Str, name: Str) {
  id = @decision(category).id
  _ = @cora.send(Server.catalog.rename_category(@id, id, Edit.of(category, name)))
}

pub fn Home.make_standard(self, category: Str, option: Str) {
  @cora.send(Server.catalog.make_standard(@seen(category), @offer(category, option).id))
}

pub fn Home.edit_option(self, category: Str, option: Str, edited: fn(Option) -> Option) {
  offer = @offer(category, option)
  change = Edit.of(offer.option, edited(offer.option))
  _ = @cora.send(Server.catalog.edit_option(@id, @decision(category).id, offer.id, change))
}

pub fn Home.set_lead_time(self, category: Str, option: Str, lead_days: Int) {
  @edit_option(category, option, it => Option { ..it, lead_days })
}

// So that it can be made the standard.
pub fn Home.make_free(self, category: Str, option: Str) {
  @edit_option(category, option, it => Option { ..it, extra_cost: 0 })
}

// Previews a date, and returns the call that would change to it.
pub fn Home.moving_to(self, moving_day: Str) -> ExportCall<()> {
  preview = @cora.send(Server.moving_date.preview(@id, day(moving_day)))
  Server.moving_date.change(Seen.of(preview))
}

// The call that a screen which was drawn now would make to remove the apartment.
pub fn Home.removing(self) -> ExportCall<()> {
  Plan { details, moving_day, decisions, .. } = @plan()
  standings = decisions.map(decision => decision.standing)
  Server.apartments.remove(@id, Seen.of(Contents { details, moving_day, standings }))
}

pub fn Home.residents_tab(self, tab: Str = "choices") -> BrowserTab {
  @ruth.open_tab("/apartments/{@id}?tab={tab}")
}

pub fn Home.counselors_tab(self, tab: Str) -> BrowserTab {
  @cora.open_tab("/apartments/{@id}?tab={tab}")
}

pub fn click_each(tab: BrowserTab, buttons: [Str]) {
  for button in buttons { tab.click(button) }
}

// ## Emails

// Monday morning's emails are out.
pub fn quiet_home() -> Home {
  home = furnished_home()
  wait(2h)
  home
}

pub fn quiet_home_awaiting_paint() -> Home {
  home = home_awaiting_paint()
  wait(2h)
  home
}

pub fn quiet_home_with_wool() -> Home {
  home = quiet_home()
  home.choose("Carpet", "Sage wool")
  home
}

pub fn mail_count(since: Checkpoint, name: Str) -> Int {
  since.outgoing_calls("MAIL {name}@example.com").size
}

pub fn ruths_subjects(since: Checkpoint) -> List<Text> {
  since.outgoing_calls("MAIL ruth@example.com").map(mail => mail.header("subject"))
}

pub fn ruths_last_mail(since: Checkpoint) -> List<Text> {
  body = last_as_reply(since.outgoing_calls("MAIL ruth@example.com")).body
  body.lines().filter(line => not line.is_blank()).map(line => Text(line))
}

// What Ruth is emailed within a minute of a change, between the moving day and the link.
pub fn news_of(change: fn()) -> List<Text> {
  wait(1m)
  since = checkpoint()
  change()
  wait(1m)
  if mail_count(since, "ruth") == 0 { return [] }

  expect mail_count(since, "ruth") == 1
  lines = ruths_last_mail(since)
  lines[1..lines.size - 1]
}
