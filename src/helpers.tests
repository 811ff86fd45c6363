// What the tests share. Every scene starts on Monday, March 1, 2027, just after 09:00 UTC.
import time { Date }
import server/scenarios { TestClient }
import ./account { joined }
import ./apartments { Details }
import ./households
import ./people { invited }

pub fn day(text: Str) -> Date { Date.parse(text) else panic("that isn't a date") }

// An apartment, with its counselor and its resident.
pub data Home { id: Text, cora: TestClient, ruth: TestClient }

// Ruth moves into Willow 12 on April 30, which is 60 days away.
pub fn empty_home() -> Home {
  ((cora, _), ruth) = (invited("cora", :counselor), joined("ruth"))
  id = add_apartment(cora, "Willow 12", "Ruth Okafor", "2027-04-30")
  cora.send(Server.households.add(id, "ruth", "ruth@example.com"))
  Home { id, cora, ruth }
}

pub fn add_apartment(counselor: TestClient, name: Str, residents: Str, moving_day: Str) -> Text {
  counselor.send(Server.apartments.add(Details { name, residents }, day(moving_day)))
}
