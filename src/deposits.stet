// The routes by which members deposit checks, and see what became of them.
import multipart
import server/attachments
import server/http { Created, MaybeStaff, Request, SignedIn }
import server/saved_state { Tx }
import server/verbs { Verbs }
import ./item { Image, Upload }
import ./item_view { ItemView }
import ./policy
import ./state { State, database }
import ./upload_form

pub fn add_routes(edit router: http.Router<Text>) {
  router.read("GET /deposits/:id", show)

  // Parsing and hashing two large images can take more than the usual CPU time.
  router.with(http.Options { max_body: upload_form.max_form_bytes, cpu: 2s }, group => {
    group.write("POST /deposits", deposit)
    group.write("POST /deposits/:id/correction", correct)
  })
}

fn show(viewer: MaybeStaff<Text>, request: Request, id: Str) -> ItemView {
  now = Clock.now()
  database.read(request, state => ItemView(id, state.visible_item(viewer, id), now))
}

// A rejected upload makes an item too, so it also gets 201.
fn deposit(caller: SignedIn<Text>, form: multipart.Form) -> Created<ItemView> {
  Created(receive(caller, form, (state, tx, upload) => {
    (id, window) = (tx.new_id(), policy.current().correction_window)
    item = state.deposit(edit tx, id, upload, policy.business_day(tx.now), window)
    ItemView(id, item, tx.now)
  }))
}

fn correct(caller: SignedIn<Text>, id: Str, form: multipart.Form) -> ItemView {
  receive(caller, form, (state, tx, upload) => {
    item = state.correct(edit tx, id, upload, policy.business_day(tx.now))
    ItemView(id, item, tx.now)
  })
}

// Stores the form's images, and then runs `save` as one change. The images are deleted again unless
// it puts them in an item.
fn receive(
  caller: SignedIn<Text>,
  form: multipart.Form,
  save: saved_state.EditWith<State, Upload, ItemView>,
) -> ItemView {
  upload_form.UploadForm { keyed, capture, front, back } = upload_form.read(form)
  attachments.create_many(
    caller,
    caller.id,
    database.upload_folder(),
    [front.bytes, back.bytes],
    database,
    (state, tx, files) => save(edit state, edit tx, Upload {
      keyed,
      capture,
      front: Image { file: files[0], format: front.format },
      back: Image { file: files[1], format: back.format },
    }),
  )
}
