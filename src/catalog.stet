// The counselor's list of what can be chosen for an apartment.
import calls { Edit, Seen }
import server/backend { Now, Staff, Tx, User }
import ./access
import ./category { Category, CategoryName }
import ./decisions { Standing }
import ./expected
import ./history
import ./household_mail
import ./old_screens
import ./option { Option }
import ./state { State }

// Returns the category's id.
// allow(mass-assignment): A counselor writes all of an option.
export mutation add_category(
  counselor: Staff,
  edit db: State,
  edit tx: Tx,
  apartment_id: Text,
  category_name: CategoryName,
  standard: Option,
) -> Text {
  pass = access.counselor_pass(db, counselor, apartment_id)
  (id, standard_id) = (tx.new_id(), tx.new_id())
  category = Category(category_name, standard_id, standard)
  db.add_category(pass.key(id), category)
  household_mail.announce_change(db, edit tx, pass, id, none, category)
  id
}

export mutation rename_category(
  counselor: Staff,
  edit db: State,
  edit tx: Tx,
  apartment_id: Text,
  category_id: Text,
  name: Edit<CategoryName>,
) -> CategoryName {
  pass = access.counselor_pass(db, counselor, apartment_id)
  var category = pass.category(db, category_id)
  old_name = category.name
  category.name = name.over(old_name)
  db.put_category(pass.key(category_id), category)
  if category.name != old_name and category.is_spoken_for() {
    history.record(edit db, edit tx, pass, "renamed {old_name} to {category.name}")
  }

  category.name
}

// Returns the option's id.
// allow(mass-assignment): A counselor writes all of an option.
export mutation add_option(
  counselor: Staff,
  edit db: State,
  edit tx: Tx,
  apartment_id: Text,
  category_id: Text,
  option: Option,
) -> Text {
  pass = access.counselor_pass(db, counselor, apartment_id)
  var category = pass.category(db, category_id)
  id = tx.new_id()
  category.put_option(id, option)
  db.put_category(pass.key(category_id), category)
  id
}

// allow(mass-assignment): A counselor writes all of an option.
export mutation edit_option(
  counselor: Staff,
  edit db: State,
  edit tx: Tx,
  apartment_id: Text,
  category_id: Text,
  option_id: Text,
  change: Edit<Option>,
) -> Option {
  pass = access.counselor_pass(db, counselor, apartment_id)
  was = pass.category(db, category_id)
  saved = was.option(option_id)
  edited = change.over(saved)
  var category = copy was
  category.put_option(option_id, edited)
  db.put_category(pass.key(category_id), category)
  if edited.lead_days != saved.lead_days {
    days = "from {saved.lead_days} to {edited.lead_days}"
    history.record(edit db, edit tx, pass, "changed the days that {edited.name} takes {days}")
    household_mail.announce_change(db, edit tx, pass, category_id, was, category)
  }

  edited
}

export mutation make_standard(
  counselor: Staff,
  edit db: State,
  edit tx: Tx,
  seen: Seen<Standing>,
  option_id: Text,
) {
  claim if succeeds {
    expected.is_up_to_date(seen.value, old db, User.of_staff(counselor), tx.now)
  }

  claim if expected.category_of(old db, seen.value)?.standard_id == option_id {
    identical(db.history, old db.history)
  }

  pass = access.counselor_pass(db, counselor, seen.value.apartment_id)
  (was, saved) = old_screens.guarded_edit(edit db, pass, tx.now, seen, (category, countdown) => {
    category.make_standard(option_id, countdown)
  })

  if option_id != seen.value.standard_id {
    action = "made {saved.standard().name} the standard for {saved.name}"
    history.record(edit db, edit tx, pass, action)
    household_mail.announce_change(db, edit tx, pass, seen.value.category_id, was, saved)
  }
}

export mutation remove_option(
  counselor: Staff,
  edit db: State,
  now: Now,
  seen: Seen<Standing>,
  option_id: Text,
) {
  claim if succeeds {
    expected.is_up_to_date(seen.value, old db, User.of_staff(counselor), now)
  }

  pass = access.counselor_pass(db, counselor, seen.value.apartment_id)
  old_screens.guarded_edit(edit db, pass, now, seen, (category, _) => {
    category.remove_option(option_id)
  })
}

export mutation remove_category(counselor: Staff, edit db: State, now: Now, seen: Seen<Standing>) {
  claim if succeeds {
    expected.is_up_to_date(seen.value, old db, User.of_staff(counselor), now)
  }

  Standing { apartment_id, category_id, .. } = seen.value
  pass = access.counselor_pass(db, counselor, apartment_id)
  category = pass.category(db, category_id)
  category.check_not_spoken_for()
  seen.check_unchanged(Standing(pass, category_id, category, pass.countdown(db, now)))
  db.categories.remove(pass.key(category_id))
}
