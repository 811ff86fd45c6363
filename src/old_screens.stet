// Keeps someone from changing a category on the strength of a screen that's out of date.
import calls { CallError, Seen }
import ./access { Pass }
import ./calendar { Countdown }
import ./category { Category }
import ./decisions { Standing }
import ./state { State }

// Edits a category, unless it has changed since the person saw it. The edit is tried first, since
// its own refusal says more about what happened. Returns the category before the edit and after.
pub fn guarded_edit(
  edit db: State,
  pass: Pass,
  now: Moment,
  seen: Seen<Standing>,
  make_edit: fn(edit Category, Countdown) fails CallError,
) -> ignorable (Category, Category) {
  id = seen.value.category_id
  (was, countdown) = (pass.category(db, id), pass.countdown(db, now))
  var edited = copy was
  make_edit(edit edited, countdown)
  seen.check_unchanged(Standing(pass, id, was, countdown))
  db.put_category(pass.key(id), edited)
  (was, edited)
}
