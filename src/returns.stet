// The route by which staff return an item to its member.
import error
import json { Json }
import server/http { Request, Response, Staff }
import server/verbs { Verbs }
import ./item { Note, ReturnReason }
import ./item_view { ItemView }
import ./state { database }

pub fn add_routes(edit router: http.Router<Text>) {
  router.write("POST /staff/deposits/:id/return", return_item)
}

data NewReturn is Json { reason: ReturnReason, note: Note? }

fn return_item(staff: Staff<Text>, request: Request, id: Str, new: NewReturn) -> Response {
  if new.reason == :other and (new.note else "").is_blank() {
    fail error.with_field(error.bad_request("is needed when the reason is other"), "note")
  }

  database.write(request, staff, (state, tx) => {
    item = state.return_item(tx, id, new.reason, new.note)
    http.json_of(200, ItemView.for_staff(id, item, tx.now, tx.members))
  })
}
