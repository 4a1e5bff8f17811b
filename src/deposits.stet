// The routes by which members deposit checks, and see what became of them.
import error
import json { Json }
import multipart
import server/attachments
import server/http { Created, MaybeStaff, Request, SignedIn, Staff }
import server/saved_state { Tx }
import server/verbs { Verbs }
import ./item { Fingerprint, Image, Upload, UploadKey }
import ./item_view { ItemView }
import ./paging { WantedPage }
import ./policy
import ./state { State, database }
import ./upload_form { UploadForm }

pub fn add_routes(edit router: http.Router<Text>) {
  router.read("GET /deposits", list)
  router.read("GET /staff/members/:id/deposits", list_for_staff)
  router.read("GET /deposits/:id", show)
  router.stream("GET /deposits/:id/images/:name", show_image)

  // Parsing and hashing two large images can take more than the usual CPU time.
  router.with(http.Options { max_body: upload_form.max_form_bytes, cpu: 2s }, group => {
    group.write("POST /deposits", deposit)
    group.write("POST /deposits/:id/correction", correct)
  })
}

data ItemPage { items: List<ItemView>, next: Text? }
ItemPage is Json { writes_null = true }

fn list(caller: SignedIn<Text>, request: Request, wanted: WantedPage) -> ItemPage {
  now = Clock.now()
  database.read(request, state => {
    page = state.own_items(caller, wanted)
    ItemPage { items: page.items.map(((id, item)) => ItemView(id, item, now)), next: page.next }
  })
}

fn list_for_staff(staff: Staff<Text>, request: Request, id: Str, wanted: WantedPage) -> ItemPage {
  now = Clock.now()
  page = database.read(request, state => state.items_for_staff(staff, id, wanted))
  people = database.members()
  items = page.items.map(((item_id, item)) => ItemView.for_staff(item_id, item, now, people))
  ItemPage { items, next: page.next }
}

fn show(viewer: MaybeStaff<Text>, request: Request, id: Str) -> ItemView {
  now = Clock.now()
  item = database.read(request, state => state.visible_item(viewer, id))
  if viewer.staff is none { return ItemView(id, item, now) }
  ItemView.for_staff(id, item, now, database.members())
}

type ImageName = front | back | corrected_front | corrected_back
ImageName is Json

fn show_image(
  viewer: MaybeStaff<Text>,
  edit out: http.Stream,
  request: Request,
  id: Str,
  name: ImageName,
) {
  item = database.read(request, state => state.visible_item(viewer, id))
  Image { file, format } = match name {
    :front => item.original.upload.front
    :back => item.original.upload.back
    :corrected_front => error.found(item.correction).upload.front
    :corrected_back => error.found(item.correction).upload.back
  }

  // Unlike `attachments.show`, this lets no cache keep a picture of a check.
  folder = database.upload_folder()
  attachments.send(request, folder, file, format.media_type, "{name}.{format}", edit out)
}

// `attachments.create_many` ignores this header, so each item keeps the keys of its own uploads.
data UploadHeaders { idempotency_key: UploadKey? }

// An empty key is refused. If it counted as none, a resend under it would be a second deposit.
UploadHeaders is http.Header { null_is_none = false }

// A rejected upload makes an item too, so it also gets 201.
fn deposit(
  caller: SignedIn<Text>,
  headers: UploadHeaders,
  form: multipart.Form,
) -> Created<ItemView> {
  Created(receive(caller, headers, form, none, (state, tx, upload) => {
    (id, day, given) = (tx.new_id(), policy.business_day(tx.now), policy.current())
    item = state.deposit(tx, id, upload, day, given.correction_window, given.daily_items) catch e {
      if e.status != 429 { fail e }

      // The library would otherwise tell the app to send its images again in a second.
      fail error.with_retry_after(e, given.calendar.end_of(day) - tx.now)
    }

    ItemView(id, item, tx.now)
  }))
}

fn correct(
  caller: SignedIn<Text>,
  id: Str,
  headers: UploadHeaders,
  form: multipart.Form,
) -> ItemView {
  receive(caller, headers, form, id, (state, tx, upload) => {
    item = state.correct(tx, id, upload, policy.business_day(tx.now))
    ItemView(id, item, tx.now)
  })
}

// An upload is new, and `save` decides on it, unless its member has used its key. Then it's a
// resend, or else it's refused. `corrected_id` is none for a new deposit.
fn receive(
  caller: SignedIn<Text>,
  headers: UploadHeaders,
  form: multipart.Form,
  corrected_id: Str?,
  save: saved_state.EditWith<State, Upload, ItemView>,
) -> ItemView {
  (sent, key) = (upload_form.read(form), headers.idempotency_key)
  if save_if_new(caller, sent, key, save) is some(view) { return view }

  (id, item) = database.state().find_resent(caller.id, Fingerprint(sent, key), corrected_id)
  ItemView(id, item, Clock.now())
}

// Stores the images, and then runs `save` as one change. The images are deleted again unless it
// puts them in an item. Returns none, and saves nothing, if the key has been used.
fn save_if_new(
  caller: SignedIn<Text>,
  sent: UploadForm,
  key: UploadKey?,
  save: saved_state.EditWith<State, Upload, ItemView>,
) -> ItemView? {
  if database.state().has_used_key(caller.id, key) { return none }

  // Another upload may take the key meanwhile, so look again once the images are stored or refused.
  (folder, images) = (database.upload_folder(), [sent.front.bytes, sent.back.bytes])
  attachments.create_many(caller, caller.id, folder, images, database, (state, tx, files) => {
    if state.has_used_key(tx.user_id, key) { return none }
    some(save(edit state, edit tx, Upload(sent, key, files[0], files[1])))
  }) catch e {
    if e.status < 500 or not database.state().has_used_key(caller.id, key) { fail e }
    none
  }
}
