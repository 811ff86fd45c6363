import test_tabs { css }
import server/scenarios
import ./account { signed_in }
import ./helpers { edit_village, furnished_home }
import ./main { play }
import ./people { invited }

with scenarios

// Every proof about time takes this date as given.
fn date_in(time_zone: Str, moment: Str) -> Text {
  "{Village { time_zone }.date_at(time.parse(moment) else panic("that isn't a time"))}"
}

test date_in {
  "UTC", "2027-12-31T23:59:59.999Z"            => "2027-12-31"
  "UTC", "2028-01-01T00:00:00Z"                => "2028-01-01"
  "Asia/Kolkata", "2028-02-28T18:29:59Z"       => "2028-02-28"
  "Asia/Kolkata", "2028-02-28T18:30:00Z"       => "2028-02-29"
  "Pacific/Kiritimati", "2027-03-01T10:00:00Z" => "2027-03-02"
  "Pacific/Pago_Pago", "2027-03-01T10:00:00Z"  => "2027-02-28"

  // The clocks change on these days, which have 23 hours and 25.
  "America/Chicago", "2027-03-15T04:59:59Z"    => "2027-03-14"
  "America/Chicago", "2027-03-15T05:00:00Z"    => "2027-03-15"
  "America/Chicago", "2027-11-08T05:59:59Z"    => "2027-11-07"
  "America/Chicago", "2027-11-08T06:00:00Z"    => "2027-11-08"
}

test "the village's time zone decides what day it is" with test_tabs {
  play(() => {
    tab = signed_in("admin").open_tab("/village")
    expect tab.is_visible("Today is Monday, March 1, 2027 in the village.")
    tab.type("Village name", "Kona Gardens")
    tab.type("Time zone, in which each last day ends at midnight", "honol")
    tab.press("enter")
    expect tab.has_text(css("form"), "Choose a time zone from the list.")
    tab.type("Time zone, in which each last day ends at midnight", "honolu")
    tab.click("Pacific/Honolulu")
    tab.click("Save settings")
    expect tab.is_visible("Today is Sunday, February 28, 2027 in the village.")
    expect tab.is_visible("Kona Gardens")
  })
}

test "only an admin changes the settings, and only to a real time zone" {
  play(() => {
    renaming = Server.village.update(Edit.of(Village {}, Village { name: "Mine" }))
    expect invited("cora", :counselor).0.send(renaming) fails e and e.kind is :forbidden
    moving = Server.village.update(Edit.of(Village {}, Village { time_zone: "Mars/Olympus" }))
    expect signed_in("admin").send(moving) fails e
      and e.message == "Choose a time zone from the list."
  })
}

test "a resident is given the village's phone number once it has one, and a counselor isn't"
    with test_tabs {
  play(() => {
    home = furnished_home()
    expect not home.residents_tab().screen().contains("Questions?")
    edit_village(it => Village { ..it, phone: "555 0100" })
    expect home.residents_tab().is_visible("Questions? Call your move-in counselor on 555 0100.")
    expect not home.counselors_tab("choices").screen().contains("555 0100")
  })
}
