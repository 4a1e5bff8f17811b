// The proofs in privacy.stet stop short of the handlers, so this tests the whole server.
import server/scenarios { Reply, TestClient, anonymous }
import server/two_worlds
import ./helpers {
  good, member_id, new_member, post_item, send_back, set_limit, teller, unendorsed, with_key,
  with_server,
}

with scenarios

type Secret =
  | acceptance
  | rejection
  | accepted_correction
  | rejected_correction
  | lower_limit
  | posting
  | return_to_member

fn Secret.make(self, ann: TestClient, rejected_id: Str, accepted_id: Str) -> Reply {
  match self {
    :acceptance => good("60").deposit(with_key(ann, "k"))
    :rejection => unendorsed("60").deposit(with_key(ann, "k"))
    :accepted_correction => good("60").correct(with_key(ann, "k"), rejected_id)
    :rejected_correction => unendorsed("60").correct(with_key(ann, "k"), rejected_id)
    :lower_limit => set_limit(teller(), member_id(ann), "0")
    :posting => post_item(teller(), accepted_id)
    :return_to_member => send_back(teller(), accepted_id, "other", "a private note")
  }
}

// This runs in two worlds, and the secret is made in only one. Then Bo and a guest try every route,
// and the test fails if they're sent anything different.
test "no other member can tell what became of Ann's checks, or of her limit" {
  set_time_limit(5m)
  secret = each(Secret.all)
  two_worlds.run(with_server, worlds => {
    (ann, bo) = (new_member("ann", "100"), new_member("bo", "100"))
    anns_id = unendorsed("10").deposit(ann).text_at("id")
    accepted_id = good("40").deposit(ann).text_at("id")
    bos_id = unendorsed("10").deposit(bo).text_at("id")
    _ = worlds.secretly(
      owner: ann,
      outsiders: [bo, anonymous()],
      () => secret.make(ann, anns_id, accepted_id),
    )

    // Bo probes with Ann's item, her check and her key, and goes up to his own limit and past it.
    _ = good("60").correct(bo, anns_id)
    _ = good("60").correct(with_key(bo, "k"), bos_id)
    _ = good("40").deposit(bo)
    _ = good("60").deposit(bo)
    worlds.also_get(["/deposits?limit=1"])
  })
}
