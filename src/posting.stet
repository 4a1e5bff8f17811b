// The routes by which staff, or their posting system, work through the accepted items.
import json { Json }
import time { Date }
import server/http { Request, Response, Staff }
import server/members { Members }
import server/verbs { Verbs }
import ./money { Amount }
import ./paging { WantedPage }
import ./state { CheckAlreadyPosted, QueuedItem, database }

pub fn add_routes(edit router: http.Router<Text>) {
  router.read("GET /staff/queue", list)
  router.write("DELETE /staff/queue/:id", post)
}

data EntryView {
  id: Text,
  member_id: Text,
  member_email: Text,
  amount: Amount,
  account_line: Text,
  business_day: Date,
  accepted_at: Moment,
  possible_duplicate_of: Text?,
}

EntryView is Json { writes_null = true }

fn EntryView.new(queued: QueuedItem, people: Members) -> EntryView {
  member = people.get(queued.item.member_id) else panic("no member is ever removed")
  attempt = queued.item.latest()
  EntryView {
    id: queued.id,
    member_id: queued.item.member_id,
    member_email: member.name,
    amount: attempt.upload.keyed,
    account_line: attempt.upload.capture.account_line,
    business_day: attempt.business_day,
    accepted_at: attempt.decided_at,
    possible_duplicate_of: queued.possible_duplicate_of,
  }
}

data QueuePage { items: List<EntryView>, next: Text? }
QueuePage is Json { writes_null = true }

// Listing takes nothing off the queue, so a lost reply loses no item.
fn list(staff: Staff<Text>, request: Request, wanted: WantedPage) -> QueuePage {
  page = database.read(request, state => state.queued_items(staff, wanted))

  // These are read after the page, so they include each of its members, however new.
  people = database.members()
  QueuePage { items: page.items.map(queued => EntryView(queued, people)), next: page.next }
}

data PostOptions is http.Query { allow_duplicate: Bool = false }

fn post(staff: Staff<Text>, request: Request, id: Str, options: PostOptions) -> Response {
  database.write(request, staff, (state, tx) => {
    state.post(tx, id, options.allow_duplicate) catch CheckAlreadyPosted(e) {
      return already_posted(e.other_id)
    }

    http.empty(204)
  })
}

// An `error.Error` can't have an id in its message, so this is laid out as `http.coded_errors`
// would.
fn already_posted(other_id: Str) -> Response {
  message = "This check has been posted already, as item {other_id}."
  http.json(
    409,
    json.object().put("error", "check_already_posted").put("message", message).finish(),
  )
}
