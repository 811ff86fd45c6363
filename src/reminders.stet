// Emails each household once a week while a deadline is near, when their moving date changes, and
// when a counselor's change leaves them little time before a standard applies, or alters how late
// a choice or an order is.
import error
import json { Json }
import smtp
import time
import server/backend { Tx }
import server/jobs
import server/members { Members }
import ./access { Pass }
import ./calendar
import ./letters { Letter, Occasion }
import ./mail_settings
import ./plans { Plan }
import ./state { database, State }

data Reminder { apartment_id: Text, user_id: Text, occasion: Occasion }

Reminder is Json { is_saved = true }

data Reminders {}

Reminders is jobs.Queue {
  name = "reminders"
  Value = Reminder
}

pub fn add_jobs(edit router: backend.Router) {
  // This looks each hour, since the village's time zone can change while the server runs.
  router.background(() => jobs.every(database, "weekly reminders", 1h, queue_weekly))
  router.background(() => Reminders {}.run_calls(database, :one_peer, job => deliver(job.value)))
}

pub fn announce(db: State, edit tx: Tx, pass: Pass, occasion: Occasion) {
  apartment_id = pass.apartment_id()
  for user_id in pass.household(db) {
    Reminders {}.add(edit tx, user_id, Reminder { apartment_id, user_id, occasion })
  }
}

pub fn is_queued_for(tx: Tx, user_id: Str) -> Bool { Reminders {}.count_for(tx, user_id) > 0 }

// Call this after saving a counselor's change that may have brought a standard's day forward.
pub fn announce_standard(db: State, edit tx: Tx, pass: Pass, category_id: Str) {
  (category, countdown) = (pass.category(db, category_id), pass.countdown(db, tx.now))
  applies_on = calendar.last_day(category.standard().lead_days, countdown.moving_day)
  if letters.is_pressing(category.stage(countdown), applies_on, countdown) {
    announce(db, edit tx, pass, :changed_standard(category_id))
  }
}

// Call this after saving a change that may have altered how late a choice or an order is.
pub fn announce_lateness(
  db: State,
  edit tx: Tx,
  pass: Pass,
  category_id: Str,
  days_late_before: Int,
) {
  (category, countdown) = (pass.category(db, category_id), pass.countdown(db, tx.now))
  if category.days_late(countdown) == days_late_before or countdown.days_left() < 0 { return }
  match category.stage(countdown) {
    :chosen => announce(db, edit tx, pass, :changed_choice(category_id, category.selected_id()))
    :ordered => announce(db, edit tx, pass, :changed_order(category_id))
    :open | :defaulted | :installed => {}
  }
}

// Call this after placing or canceling an order, which is news however late things were before.
pub fn announce_if_late(db: State, edit tx: Tx, pass: Pass, category_id: Str) {
  announce_lateness(db, edit tx, pass, category_id, days_late_before: 0)
}

// They go out on Monday morning, or later in the week if the server was down then.
fn queue_weekly(edit db: State, edit tx: Tx) {
  local = db.village.local_time(tx.now)
  monday = local.date.monday()

  // Another time zone can turn a Monday that's done back into Sunday. A week that's further ahead
  // than that came from a wrong clock, and mustn't hold up the reminders.
  is_done = db.reminded_week is some(last) and 0 <= time.days_between(monday, last) <= 7
  if local.time.hour < 9 or is_done { return }

  db.reminded_week = monday
  for (apartment_id, user_id) in db.households.all().keys() {
    Reminders {}.add(edit tx, user_id, Reminder { apartment_id, user_id, occasion: :weekly })
  }
}

// Returns none for someone who gets no emails.
pub fn address_of(accounts: Members, user_id: Str) -> Text? {
  member = try accounts.get(user_id)

  // Until an invitation is accepted, the address may be a typo for a stranger's.
  if member.disabled or member.invited { none } else { member.name }
}

// Everything is looked up afresh, so that nobody gets old news, or any once they've been removed.
fn deliver(reminder: Reminder) {
  db = database.state()
  pass = access.household_pass(db, reminder.user_id, reminder.apartment_id) else return
  address = address_of(database.members(), reminder.user_id) else return
  plan = Plan(db, pass, Clock.now()) catch _ { panic("a household goes when its apartment does") }
  if letters.write(plan, reminder.occasion) is some(letter) { send(address, letter, plan.id) }
}

fn send(to: Str, letter: Letter, apartment_id: Str) {
  address = smtp.Address.parse_international(to) else fail jobs.give_up(error.other("bad address"))
  mailer = mail_settings.mailer()
  link: Href = "{mail_settings.site_url()}/apartments/{apartment_id}"
  mailer.send(address, letter.subject, "{letter.text}\n\nSee your choices at {link}\n")
}
