import json
import tasks
import server/scenarios { TestClient, checkpoint, kill, move_clock, start, wait }
import ./helpers {
  Check, good, log_in, member_id, new_member, outcome, post_anyway, post_item, teller, unendorsed,
  with_key, with_server,
}
import ./money { Usd }

with scenarios

fn queued_ids(staff: TestClient) -> List<Text> {
  queue = staff.get("/staff/queue")
  List.filled_by(queue.int_at("items.size"), i => queue.text_at("items.{i}.id"))
}

test "accepted items are queued in the order of their acceptance, and rejected ones aren't" {
  with_server(() => {
    (ann, staff) = (new_member("ann"), teller())
    mended = Check { keyed: "1", read: "10" }.deposit(ann).text_at("id")
    _ = unendorsed("30").correct(ann, unendorsed("30").deposit(ann).text_at("id"))
    direct = good("20").deposit(ann).text_at("id")
    expect queued_ids(staff) == [direct]

    move_clock(24h)
    corrected = good("10").with_line("T9T 8U 7").correct(ann, mended)
    expect queued_ids(staff) == [direct, mended]

    cursor = staff.get("/staff/queue?limit=1").text_at("next")
    page = staff.get("/staff/queue?from={cursor}")
    expect page.text_at("items.0.member_id") == member_id(ann)
    expect page.json_at("items.0.amount") == "10.00"
    expect page.text_at("items.0.account_line") == "T9T 8U 7"
    expect page.text_at("items.0.business_day") == "2027-03-02"
    expect page.text_at("items.0.accepted_at") == corrected.text_at("correction.decided_at")
  })
}

test "an entry has its member's address, beside its other fields" {
  with_server(() => {
    (ann, bo) = (new_member("ann"), new_member("bo"))
    item = good("10").deposit(ann)
    _ = good("20").deposit(bo)

    start([])
    queue = teller().get("/staff/queue")
    entry = json.object()
      .put("id", item.text_at("id"))
      .put("member_id", member_id(ann))
      .put("member_email", "ann@example.com")
      .put("amount", Usd.read("10.00"))
      .put("account_line", good("10").account_line)
      .put("business_day", "2027-03-01")
      .put("accepted_at", item.text_at("original.decided_at"))
      .put("possible_duplicate_of", json.Tree.null)
    expect queue.json_at("items.0") == entry.finish()
    expect queue.text_at("items.1.member_email") == "bo@example.com"
  })
}

test "an item leaves the queue once, and doesn't come back or free any of the limit" {
  with_server(() => {
    (ann, staff) = (with_key(new_member("ann", "10"), "k"), teller())
    id = good("10").deposit(ann).text_at("id")
    expect ann.get("/staff/queue").status() == 403 and post_item(ann, id).status() == 403

    statuses = simulate(only: [], () => tasks.map_index(2, _ => post_item(staff, id).status()))
    expect statuses.sorted() == [204, 404]

    kill()
    start([])
    expect outcome(good("10").deposit(ann)) == "accepted"
    expect queued_ids(staff).is_empty()
    expect outcome(good("1").deposit(log_in("ann"))) == "rejected over_daily_limit"
  })
}

test "a posting is recorded and isn't mailed, and only staff are shown its teller" {
  with_server(() => {
    (ann, staff) = (with_key(new_member("ann"), "k"), teller())
    item = good("10").deposit(ann)
    id = item.text_at("id")
    expect item.json_at("posted") == "null"

    wait(1h)
    since = checkpoint()
    expect post_item(staff, id).status() == 204
    wait(1m)
    expect since.outgoing_calls("MAIL").is_empty()

    start([])
    shown = staff.get("/deposits/{id}")
    at = shown.text_at("posted.at")
    expect at.starts_with("2027-03-01T10:00:") and outcome(shown) == "accepted"
    expect shown.json_at("posted") == "\{\"at\":\"{at}\",\"by\":\"teller@example.com\"}"

    unsigned = "\{\"at\":\"{at}\",\"by\":null}"
    expect ann.get("/deposits/{id}").json_at("posted") == unsigned
    expect ann.get("/deposits").json_at("items.0.posted") == unsigned
    expect good("10").deposit(ann).json_at("posted") == unsigned
  })
}

test "a check that's posted isn't posted again, unless the teller allows it" {
  with_server(() => {
    (ann, bo, staff) = (new_member("ann"), new_member("bo"), teller())
    a = good("300").deposit(ann).text_at("id")
    b = good("300").deposit(bo).text_at("id")
    expect post_item(staff, b).status() == 204

    for query in ["", "?allow_duplicate=false"] {
      refusal = post_item(staff, a, query)
      expect refusal.status() == 409 and refusal.text_at("error") == "check_already_posted"
      expect refusal.text_at("message") == "This check has been posted already, as item {b}."
      expect queued_ids(staff) == [a] and ann.get("/deposits/{a}").json_at("posted") == "null"
      start([])
    }

    expect post_item(staff, a, "?allow_duplicate=maybe").status() == 400
    expect post_anyway(staff, a).status() == 204
    expect post_anyway(staff, a).status() == 404
    expect post_item(staff, b).status() == 404
  })
}

test "posting matches a check by the digits and the amount of its accepted upload" {
  with_server(() => {
    (ann, staff) = (new_member("ann"), teller())
    misread = unendorsed("10").with_line("misread 9")
    mended = misread.deposit(ann).text_at("id")
    _ = good("10").correct(ann, mended)
    expect post_item(staff, mended).status() == 204

    for (check, status) in [
      (good("10").with_line("⑆123456780⑆4455667⑈1001"), 409),
      (good("10").with_line("T123456780T 4455667U 10011"), 204),
      (good("10").with_line(misread.account_line), 204),
      (good("10.01"), 204),
    ] {
      expect post_item(staff, check.deposit(ann).text_at("id")).status() == status
    }
  })
}

test "of eight items for one check that are posted at once, one is" {
  set_time_limit(5m)
  with_server(() => {
    (ann, staff) = (new_member("ann"), teller())
    ids = List.filled_by(8, _ => good("10").deposit(ann).text_at("id"))
    statuses =
      simulate(only: [], () => { tasks.map_index(8, i => post_item(staff, ids[i]).status()) })

    expect statuses.count(it => it == 204) == 1 and statuses.count(it => it == 409) == 7
    expect queued_ids(staff).size == 7
  })
}

test "a check that was accepted before is marked, whoever sent it and however it's spaced" {
  with_server(() => {
    (ann, bo, staff) = (new_member("ann"), new_member("bo"), teller())
    _ = unendorsed("10").deposit(ann)
    first = good("10").deposit(ann).text_at("id")
    _ = good("11").deposit(ann)
    _ = good("10").with_line("T123456780T 4455667U 1002").deposit(ann)
    _ = good("10").with_line("⑆123456780⑆4455667⑈1001").deposit(bo)

    queue = staff.get("/staff/queue")
    for i in 0..3 {
      expect queue.json_at("items.{i}.possible_duplicate_of") == "null"
    }

    expect queue.text_at("items.3.possible_duplicate_of") == first

    _ = post_item(staff, first)
    expect staff.get("/staff/queue").text_at("items.2.possible_duplicate_of") == first
  })
}

test "of two items for one check, the one that was accepted later is marked, though it's older" {
  with_server(() => {
    (ann, staff) = (new_member("ann"), teller())
    mended = unendorsed("10").with_line("misread 9").deposit(ann).text_at("id")
    move_clock(1m)
    direct = good("10").deposit(ann).text_at("id")
    move_clock(1m)
    _ = good("10").correct(ann, mended)

    queue = staff.get("/staff/queue")
    expect queued_ids(staff) == [direct, mended]
    expect queue.json_at("items.0.possible_duplicate_of") == "null"
    expect queue.text_at("items.1.possible_duplicate_of") == direct
  })
}

test "a duplicate is marked, and the first isn't, though the clock was set back between them" {
  with_server(() => {
    (ann, staff) = (new_member("ann"), teller())
    mended = unendorsed("10").deposit(ann).text_at("id")
    first = good("10").deposit(ann).text_at("id")

    // Through the shorter step, the store's time stands still, so all three times are equal.
    step = each(30s, 5m)
    move_clock(0s - step)
    _ = good("10").correct(ann, mended)
    move_clock(0s - step / 2)
    _ = good("10").deposit(ann)

    queue = staff.get("/staff/queue")
    expect queue.int_at("items.size") == 3
    for i, id in queued_ids(staff) {
      mark = if id == first { "null" } else { "\"{first}\"" }
      expect queue.json_at("items.{i}.possible_duplicate_of") == mark
    }
  })
}
