// Proves that what the State tells a member doesn't depend on any other member's rows. Nothing
// calls this code. Each function asks the same thing of two States that agree only on that member's
// own rows, and compares the answers, refusals included. Add one for each new way that members can
// ask.
//
// A proof doesn't know which rows are on which page, so `State.own_items` has a weaker claim
// instead.
import error
import time { Date }
import server/http { MaybeStaff, SignedIn }
import server/saved_state { Tx }
import ./item { Fingerprint, Upload, UploadKey }
import ./state { State }

type Outcome<T> = answered(T) | refused(error.Error)

fn outcome<T>(ask: fn() -> T fails error.Error) -> Outcome<T> {
  :answered(ask() catch refusal { return :refused(refusal) })
}

pub fn showing_an_item_tells_nothing(
  a: State,
  b: State,
  viewer: MaybeStaff<Text>,
  id: Str,
) -> ProofOnly<Bool> fails nothing {
  proved require viewer.staff is none and a.agrees_on_rows_of(viewer.caller.id, b)
  claim result

  (in_a, in_b) =
    (outcome(() => a.visible_item(viewer, id)), outcome(() => b.visible_item(viewer, id)))
  proof_only(identical(in_a, in_b))
}

pub fn showing_usage_tells_nothing(a: State, b: State, caller: SignedIn<Text>, day: Date) -> Bool
    fails nothing {
  proved require a.agrees_on_rows_of(caller.id, b)
  claim result

  a.own_usage(caller, day) == b.own_usage(caller, day)
}

pub fn depositing_tells_nothing(
  edit a: State,
  edit b: State,
  tx: Tx,
  id: Str,
  upload: Upload,
  day: Date,
  window: Duration,
  daily_items: Int,
) -> ProofOnly<Bool> fails nothing {
  proved require a.agrees_on_rows_of(tx.user_id, b)
  claim result

  proof state.own_items_count_alike(a, b, tx.user_id, day)
  in_a = outcome(() => a.deposit(tx, id, upload, day, window, daily_items))
  in_b = outcome(() => b.deposit(tx, id, upload, day, window, daily_items))
  proof_only(identical(in_a, in_b) and a.agrees_on_rows_of(tx.user_id, b))
}

pub fn correcting_tells_nothing(
  edit a: State,
  edit b: State,
  tx: Tx,
  id: Str,
  upload: Upload,
  day: Date,
) -> ProofOnly<Bool> fails nothing {
  proved require a.agrees_on_rows_of(tx.user_id, b)
  claim result

  in_a = outcome(() => a.correct(tx, id, upload, day))
  in_b = outcome(() => b.correct(tx, id, upload, day))
  proof_only(identical(in_a, in_b) and a.agrees_on_rows_of(tx.user_id, b))
}

pub fn using_a_key_tells_nothing(a: State, b: State, member_id: Text, key: UploadKey?) -> Bool
    fails nothing {
  proved require a.agrees_on_rows_of(member_id, b)
  claim result

  a.has_used_key(member_id, key) == b.has_used_key(member_id, key)
}

pub fn resending_tells_nothing(
  a: State,
  b: State,
  member_id: Text,
  sent: Fingerprint,
  corrected_id: Str?,
) -> ProofOnly<Bool> fails nothing {
  proved require a.agrees_on_rows_of(member_id, b)
  claim result

  in_a = outcome(() => a.find_resent(member_id, sent, corrected_id))
  in_b = outcome(() => b.find_resent(member_id, sent, corrected_id))
  proof_only(identical(in_a, in_b))
}
