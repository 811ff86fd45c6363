// What the tests share. Every scene starts on Monday, March 1, 2027, just after 09:00 UTC.
import time { Date }
import server/scenarios { TestClient }
import ./account { joined }
import ./apartments { Details }
import ./catalog
import ./households
import ./option { Option }
import ./people { invited }
import ./plans { Plan }

pub fn day(text: Str) -> Date { Date.parse(text) else panic("that isn't a date") }

// An apartment, with its counselor and its resident.
pub data Home { id: Text, cora: TestClient, ruth: TestClient }

// Ruth moves into Willow 12 on April 30, which is 60 days away.
pub fn empty_home() -> Home {
  ((cora, _), ruth) = (invited("cora", :counselor), joined("ruth"))
  id = add_apartment(cora, "Willow 12", "Ruth Okafor", "2027-04-30")
  cora.send(Server.households.add(id, "ruth", "ruth@example.com"))
  Home { id, cora, ruth }
}

pub fn add_apartment(counselor: TestClient, name: Str, residents: Str, moving_day: Str) -> Text {
  counselor.send(Server.apartments.add(Details { name, residents }, day(moving_day)))
}

// Adds these options, whose last days are:
// - Carpet: Oatmeal loop (standard) March 5, Sage wool March 3, Quick vinyl April 20, and
//   Hand-tufted February 28, which has passed.
// - Paint: Warm white (standard) April 23, and Sky blue April 9.
pub fn furnished_home() -> Home {
  home = empty_home()
  home.add_category("Carpet", [
    Option { name: "Oatmeal loop", lead_days: 56 },
    Option { name: "Sage wool", lead_days: 58, extra_cost: 900 },
    Option { name: "Quick vinyl", lead_days: 10, extra_cost: 120.50 },
    Option { name: "Hand-tufted", lead_days: 61, extra_cost: 2500 },
  ])
  home.add_category("Paint", [
    Option { name: "Warm white", lead_days: 7 },
    Option { name: "Sky blue", lead_days: 21, extra_cost: 180 },
  ])
  home
}

// The first option is the standard.
pub fn Home.add_category(self, name: Str, options: [Option]) {
  category_id = @cora.send(Server.catalog.add_category(@id, name, options[0]))
  for option in options[1..] {
    _ = @cora.send(Server.catalog.add_option(@id, category_id, option))
  }
}

pub fn Home.plan(self) -> Plan { @ruth.send(Server.plans.get(@id)) }
