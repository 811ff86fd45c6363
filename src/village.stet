// The village's settings. Its time zone decides what day it is, wherever a resident lives now.
import calls { Edit }
import json { Json }
import time { Date }
import tzdata
import zone { LocalTime }
import server/backend { Now, Staff, User }
import ./roles
import ./state { State }

pub type VillageName = Text
  where not it.is_blank() and it.char_count() <= 40, "Name the village, in up to 40 characters."

pub type Phone = Text where it.char_count() <= 30, "Keep the number to 30 characters."

pub type Currency = Text
  where it.size == 3 and it.bytes.all(letter => letter is 'A'..='Z'),
    "Enter three capitals, such as USD."

pub data Village {
  name: VillageName = "Finishes",
  phone: Phone = "",
  time_zone: Text = "UTC",
  currency: Currency = "USD",
}

// Every user may see all of the settings.
pub Village is Json

pub fn Village.local_time(self, moment: Moment) -> LocalTime {
  (tzdata.load(@time_zone) else panic("only a known time zone is saved")).to_local(moment)
}

pub fn Village.date_at(self, moment: Moment) -> Date { @local_time(moment).date }

export query get(_: User, db: State) -> Village { db.village }

export query today(_: User, db: State, now: Now) -> Date { db.village.date_at(now) }

export query time_zones(_: Staff) -> List<Text> { tzdata.names() }

// allow(mass-assignment): An admin may change every setting.
export mutation update(admin: Staff, edit db: State, change: Edit<Village>) -> Village {
  roles.check_at_least(admin.role, :admin)
  village = change.over(db.village)
  if tzdata.load(village.time_zone) is none {
    fail calls.invalid("Choose a time zone from the list.", field: "time_zone")
  }

  db.village = village
  village
}
