// The mail that has yet to go out. notices.stet writes and sends it.
part of state

pub type NoticeKind = deposit | correction | return_to_member

// A decision or a return that has yet to be mailed.
pub data Notice { item_id: Text, kind: NoticeKind }

pub Notice is Json {
  is_saved = true
  version = 2
  fn upgrade(take old: NoticeV1) -> Notice { Notice { item_id: old.item_id, kind: old.kind() } }
}

// A notice as earlier releases saved it. The return of a corrected item has both flags.
data NoticeV1 { item_id: Text, is_correction: Bool, is_return: Bool = false }
pub NoticeV1 is Json

fn NoticeV1.kind(self) -> NoticeKind {
  if @is_return { :return_to_member } else if @is_correction { :correction } else { :deposit }
}

// This is private, so that no route can add a notice or withdraw one.
data Notices {}

Notices is jobs.Queue {
  name = "notices"
  Value = Notice
}

// Has `send` mail each notice, until the server stops.
pub fn run_notices(send: concurrent fn(jobs.Job<Notice>) fails error.Error) {
  options = jobs.Options { give_up: :after(24h * 30), try_timeout: mail.try_timeout }
  Notices {}.run_calls(database, :one_peer, send, options)
}

// Adds a notice for each decision and each return in a change.
fn add_notices(before: State, after: State, edit tx: Tx) {
  _ = after.items.all_changes(before.items, (id, was, now) => {
    if needs_mail(was, now) and now is some(item) {
      Notices {}.add(edit tx, item.member_id, Notice { item_id: id, kind: last_event(item) })
    }

    true
  })
}

fn needs_mail(was: Item?, now: Item?) -> Bool {
  not keeps_decisions(was, now) or was?.returned != now?.returned
}

// The last thing to happen to an item that its member is mailed about.
fn last_event(item: Item) -> NoticeKind {
  if item.returned is not none { return :return_to_member }
  if item.correction is not none { :correction } else { :deposit }
}

// Only the queue can make a job, and package.stet keeps this from every module but notices.stet.
pub fn State.item_for(self, job: jobs.Job<Notice>) -> Item {
  @items.get(job.value.item_id) else panic("no item is ever removed")
}
