// The stored data, and the rules that every change to it has to follow.
import server/http { SignedIn }
import server/saved_state { Tx }
import server/store
import ./money { Amount }

pub const staff_role = 1

// A member whom staff have enrolled. Their address and password are in server/members.
pub data Account { daily_limit: Amount }

pub type State {
  accounts: store.Table<Text, Account> = store.Table(),  // by member id
}

pub State is store.Tables

pub const database = saved_state.Database<State>.new()

pub State is saved_state.Stored {
  keeps_members = true
  keeps_jobs = true

  fn rules(before: State, after: State, edit tx: Tx) {
    // A new table won't compile until it's listed here.
    State { accounts } = after

    staff_set_limits =
      tx.role >= staff_role or accounts.all_changes(before.accounts, (_, was, now) => was == now)
    tx.guard_rule("only staff set a daily limit", staff_set_limits)
  }
}

pub fn State.set_daily_limit(edit self, member_id: Str, daily_limit: Amount) {
  @accounts.put(member_id, Account { daily_limit })
}

pub fn State.own_account(self, caller: SignedIn<Text>) -> Account? { @accounts.get(caller.id) }
