// The apartments that people are moving into.
import time { Date }
import server/backend { Staff, Tx, User }
import ./access
import ./calendar
import ./state { Apartment, State }

pub data Details { name: state.ApartmentName, residents: state.ResidentNames }

pub fn Details.new(apartment: Apartment) -> Details {
  Details { name: apartment.name, residents: apartment.residents }
}

pub data Overview { key id: Text, details: Details, moving_day: Date }

fn overview(db: State, pass: access.Pass) -> Overview {
  Apartment { name, residents, moving_day } = pass.apartment(db)
  Overview { id: pass.apartment_id(), details: Details { name, residents }, moving_day }
}

// The apartments that the user may see, with the first to move in first.
export query list(user: User, db: State) -> List<Overview> {
  access.passes(db, user).map(pass => overview(db, pass)).sorted_by(it => it.moving_day)
}

export mutation add(
  _: Staff,
  edit db: State,
  edit tx: Tx,
  details: Details,
  moving_day: Date,
) -> Text {
  calendar.check_moving_day(moving_day, db.village.date_at(tx.now))
  id = tx.new_id()
  db.put_apartment(id, Apartment { name: details.name, residents: details.residents, moving_day })
  id
}
