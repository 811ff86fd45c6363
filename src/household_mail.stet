// The emails to a household: a reminder each Monday, and news of a counselor's changes. This says
// when one is queued and who gets it, and letters.stet has the words.
import error
import json { Json }
import smtp
import time
import server/backend { Tx }
import server/jobs
import server/members { Members }
import ./access { Pass }
import ./calendar { Countdown }
import ./category { Category }
import ./letters { Letter, Occasion }
import ./mail_settings
import ./plans { Plan }
import ./state { database, State }

data QueuedEmail { apartment_id: Text, user_id: Text, occasion: Occasion }

QueuedEmail is Json { is_saved = true }

data Outbox {}

Outbox is jobs.Queue {
  name = "reminders"  // Emails that are already waiting were saved under this name.
  Value = QueuedEmail
}

pub fn add_jobs(edit router: backend.Router) {
  // This looks each hour, since the village's time zone can change while the server runs.
  router.background(() => jobs.every(database, "weekly reminders", 1h, queue_weekly))
  router.background(() => Outbox {}.run_calls(database, :one_peer, job => deliver(job.value)))
}

pub fn is_queued_for(tx: Tx, user_id: Str) -> Bool { Outbox {}.count_for(tx, user_id) > 0 }

fn queue(db: State, edit tx: Tx, pass: Pass, occasion: Occasion) {
  apartment_id = pass.apartment_id()
  for user_id in pass.household(db) {
    Outbox {}.add(edit tx, user_id, QueuedEmail { apartment_id, user_id, occasion })
  }
}

pub fn announce_new_date(db: State, edit tx: Tx, pass: Pass) { queue(db, edit tx, pass, :new_date) }

// Call this with a category as it was and as it's saved, after a counselor has done anything to it
// but choose. It works out whether that's news. `was` is none for a new category.
pub fn announce_change(
  db: State,
  edit tx: Tx,
  pass: Pass,
  category_id: Str,
  was: Category?,
  saved: Category,
) {
  countdown = pass.countdown(db, tx.now)
  if countdown.is_over() { return }

  occasion: Occasion = match saved.stage(countdown) {
    :open | :defaulted if is_standard_news(was, saved, countdown) => :changed_standard(category_id)
    :chosen if is_lateness_news(was, saved, countdown) =>
      :changed_choice(category_id, saved.selected_id())
    :ordered if is_lateness_news(was, saved, countdown) => :changed_order(category_id)
    else => return
  }

  queue(db, edit tx, pass, occasion)
}

// Whether the standard's day is near, and the household may not have been counting on that.
fn is_standard_news(earlier: Category?, saved: Category, countdown: Countdown) -> Bool {
  lead_days = saved.standard().lead_days
  if not letters.is_near(calendar.last_day(lead_days, countdown.moving_day), countdown.today) {
    return false
  }

  was = earlier else return true
  was.is_spoken_for()
    or was.standard_id != saved.standard_id
    or was.standard().lead_days < lead_days
}

// Placing or canceling an order is news if it leaves things late, however late they were before.
fn is_lateness_news(earlier: Category?, saved: Category, countdown: Countdown) -> Bool {
  days_late = saved.days_late(countdown)
  if earlier is some(was) and was.ordered_on == saved.ordered_on {
    days_late != was.days_late(countdown)
  } else {
    days_late > 0
  }
}

// They go out on Monday morning, or later in the week if the server was down then.
fn queue_weekly(edit db: State, edit tx: Tx) {
  local = db.village.local_time(tx.now)
  monday = local.date.monday()

  // Another time zone can turn a Monday that's done back into Sunday. A week that's further ahead
  // than that came from a wrong clock, and mustn't hold up the reminders.
  is_done = db.reminded_week is some(last) and 0 <= time.days_between(monday, last) <= 7
  if local.time.hour < 9 or is_done { return }

  db.reminded_week = monday
  for (apartment_id, user_id) in db.households.all().keys() {
    Outbox {}.add(edit tx, user_id, QueuedEmail { apartment_id, user_id, occasion: :weekly })
  }
}

// Returns none for someone who gets no emails.
pub fn address_of(accounts: Members, user_id: Str) -> Text? {
  member = try accounts.get(user_id)

  // Until an invitation is accepted, the address may be a typo for a stranger's.
  if member.disabled or member.invited { none } else { member.name }
}

// Everything is looked up afresh, so that nobody gets old news, or any once they've been removed.
fn deliver(email: QueuedEmail) {
  db = database.state()
  pass = access.household_pass(db, email.user_id, email.apartment_id) else return
  address = address_of(database.members(), email.user_id) else return
  plan = Plan(db, pass, Clock.now()) catch _ { panic("a household goes when its apartment does") }
  if letters.write(plan, email.occasion) is some(letter) { send(address, letter, plan.id) }
}

fn send(to: Str, letter: Letter, apartment_id: Str) {
  address = smtp.Address.parse_international(to) else fail jobs.give_up(error.other("bad address"))
  mailer = mail_settings.mailer()
  link: Href = "{mail_settings.site_url()}/apartments/{apartment_id}"
  mailer.send(address, letter.subject, "{letter.text}\n\nSee your choices at {link}\n")
}
