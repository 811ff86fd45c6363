// Proves that asking about someone else's apartment reveals nothing. Nothing calls this code.
import calls { CallError, Seen }
import server/backend { Now, Tx, User }
import ./choices
import ./decisions { Standing }
import ./expected
import ./history
import ./households
import ./plans
import ./state { State }

// Each export that names an apartment, and that a resident may call. Add a case for each new one.
pub type Request =
  | plan
  | history(before: Text?)
  | household
  | choose(option_id: Text)
  | withdraw
  | take_standards(listed: List<Standing>)

// The refusal is always the same, whatever is saved, and whether or not the apartment exists. So a
// guess at what a neighbor's screen shows can't be confirmed either.
pub fn strangers_learn_nothing(
  edit db: State,
  edit tx: Tx,
  user: User,
  now: Now,
  guess: Seen<Standing>,
  request: Request,
) -> ProofOnly<Bool> fails nothing {
  claim result

  apartment_id = guess.value.apartment_id
  spec is_welcome = expected.may_see(db, user, apartment_id)
  {
    match request {
      :plan => _ = plans.get(user, db, now, apartment_id)
      :history(before) => _ = history.list(user, db, apartment_id, before)
      :household => _ = households.list(user, db, apartment_id)
      :choose(option_id) => choices.choose(user, edit db, edit tx, guess, option_id)
      :withdraw => choices.withdraw(user, edit db, edit tx, guess)
      :take_standards(listed) =>
        _ = choices.take_standards(user, edit db, edit tx, apartment_id, listed)
    }
  } catch refusal {
    return proof_only(
      is_welcome
        or (refusal is CallError(sent)
          and identical(sent, calls.not_found("We can't find that apartment.")))
    )
  }

  proof_only(is_welcome)
}
