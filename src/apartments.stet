// Adding, renaming and removing the apartments that people are moving into.
import calls { Edit, Seen }
import time { Date }
import server/backend { Staff, Tx }
import server/private_rows
import ./access { Pass }
import ./calendar
import ./category { Category }
import ./decisions { Standing }
import ./expected
import ./state { Apartment, Categories, State }
import ./typical_list

pub data Details { name: state.ApartmentName, residents: state.ResidentNames }

pub fn Details.new(apartment: Apartment) -> Details {
  Details { name: apartment.name, residents: apartment.residents }
}

// Where a new apartment's options come from.
pub type FirstOptions = empty | typical | copy_of(Text)

// Returns the apartment's id.
export mutation add(
  counselor: Staff,
  edit db: State,
  edit tx: Tx,
  details: Details,
  moving_day: Date,
  first_options: FirstOptions,
) -> Text {
  calendar.check_moving_day(moving_day, db.village.date_at(tx.now))
  categories = first_categories(db, counselor, first_options)
  id = tx.new_id()
  db.add_apartment(id, Apartment { name: details.name, residents: details.residents, moving_day })
  spec earlier = db.categories
  for category in categories {
    invariant only_fresh_added(id, earlier, db.categories)

    db.add_category((id, tx.new_id()), category.fresh_copy())
  }

  id
}

spec fn only_fresh_added(apartment_id: Text, earlier: Categories, later: Categories) -> Bool {
  every key: (Text, Text) {
    identical(later.row(key), earlier.row(key))
      or (earlier.row(key) is none
        and later.row(key) is some(row)
        and key.0 == apartment_id
        and row.owner == apartment_id
        and row.read(private_rows.read_as(row.owner)) is some(added)
        and added.choice is none
        and added.ordered_on is none
        and added.standard().extra_cost == 0)
  }
}

fn first_categories(db: State, counselor: Staff, first_options: FirstOptions) -> List<Category> {
  match first_options {
    :empty => []
    :typical => typical_list.categories()
    :copy_of(other_id) => access.counselor_pass(db, counselor, other_id).categories(db).values()
  }
}

export mutation rename(
  counselor: Staff,
  edit db: State,
  id: Text,
  change: Edit<Details>,
) -> Details {
  saved = access.counselor_pass(db, counselor, id).apartment(db)
  details = change.over(Details(saved))
  db.put_apartment(id, Apartment { ..saved, name: details.name, residents: details.residents })
  details
}

// What a counselor agrees to lose when they remove an apartment.
pub data Contents { details: Details, moving_day: Date, standings: List<Standing> }

fn Contents.new(db: State, pass: Pass, now: Moment) -> Contents {
  claim if succeeds {
    expected.is_all_there_is(result, db, pass.apartment_id(), now)
  }

  countdown = pass.countdown(db, now)
  Contents {
    details: Details(pass.apartment(db)),
    moving_day: countdown.moving_day,
    standings: decisions.all(db, pass, countdown).map(decision => decision.standing),
  }
}

export mutation remove(
  counselor: Staff,
  edit db: State,
  edit tx: Tx,
  id: Text,
  seen: Seen<Contents>,
) {
  claim if succeeds { expected.is_all_there_is(seen.value, old db, id, tx.now) }

  pass = access.counselor_pass(db, counselor, id)
  seen.check_unchanged(Contents(db, pass, tx.now))
  check_nothing_awaited(db, pass)
  db.apartments.remove(id)
  _ = db.categories.remove_range(:under(id))
  _ = db.history.remove_range(:under(id))
  _ = db.households.remove_range(:under(id))
  _ = db.tallies.remove_range(:under(id))
}

fn check_nothing_awaited(db: State, pass: Pass) {
  claim if succeeds {
    every id: Text {
      if db.saved_category(pass.apartment_id(), id) is some(category) {
        category.ordered_on is none or category.installed_on is not none
      }
    }
  }

  if pass.categories(db).any((_, category) => category.is_on_its_way()) {
    fail calls.invalid(
      "This apartment has orders on their way. Mark those as installed, or cancel them, before you remove it."
    )
  }
}
