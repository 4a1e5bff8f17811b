// The cap on how many new items a member may make on one business day.
import multipart
import tasks
import server/scenarios {
  Reply, checkpoint, count_files_containing, kill, move_clock, start, stored_rows, wait,
}
import ./helpers {
  Check, good, new_member, outcome, unendorsed, with_key, with_server, with_settings,
}

with scenarios

fn is_capped(reply: Reply) -> Bool {
  reply.status() == 429 and reply.text_at("error") == "too_many_items"
}

test "past the cap, a deposit makes no item, sends no mail and keeps no image" {
  with_settings(["DAILY_ITEMS=2"], () => {
    (ann, bo) = (new_member("ann", "100"), new_member("bo"))
    since = checkpoint()
    expect outcome(good("10").with_photos("first-photo").deposit(with_key(ann, "a"))) == "accepted"
    expect outcome(unendorsed("20").deposit(ann)) == "rejected missing_endorsement"

    third = good("30").with_photos("third-photo").deposit(with_key(ann, "c"))
    expect is_capped(third) and third.text_at("message").contains("on a later business day")
    expect count_files_containing("first-photo") == 2 and count_files_containing("third-photo") == 0

    wait(1m)
    expect ann.get("/deposits").int_at("items.size") == 2
    expect since.outgoing_calls("MAIL").size == 2
    expect ann.get("/me").json_at("accepted_today") == "10.00"
    expect outcome(good("10").deposit(bo)) == "accepted"
  })
}

test "the cap refuses no resend or correction, and lasts until the next business day" {
  with_settings(["DAILY_ITEMS=2"], () => {
    ann = new_member("ann", "100")
    (key_a, key_c) = (with_key(ann, "a"), with_key(ann, "c"))
    first = good("10").deposit(key_a)
    id = unendorsed("20").deposit(ann).text_at("id")
    expect is_capped(good("30").deposit(key_c))

    resent = good("10").deposit(key_a)
    expect resent.status() == 201 and resent.body == first.body
    reused = good("11").deposit(key_a)
    expect reused.status() == 409 and reused.text_at("error") == "key_reused"
    expect Check { keyed: "ten", read: "10" }.deposit(ann).status() == 400

    corrected = good("20").correct(ann, id)
    expect corrected.status() == 200 and outcome(corrected) == "accepted"
    expect ann.get("/me").json_at("accepted_today") == "30.00"

    kill()
    start([])
    expect is_capped(good("30").deposit(key_c))

    move_clock(24h)
    next_day = good("30").deposit(key_c)
    expect next_day.status() == 201 and outcome(next_day) == "accepted"
  })
}

test "a refused form and a correction don't count, and uploads that arrive together don't pass the cap" {
  set_time_limit(5m)
  with_settings(["DAILY_ITEMS=2"], () => {
    ann = new_member("ann")
    no_back = multipart.encode([
      :field("amount", "5"),
      :field("capture", `{"read_amount":5,"account_line":"T1T 2U 3","endorsement_found":true}`),
      :file("front", "front.jpg", "image/jpeg", good("5").front()),
    ])

    refused = ann.with_header("content-type", no_back.content_type)
      .call_with_bytes("POST", "/deposits", no_back.body)
    expect refused.status() == 400 and refused.text_at("field") == "back"
    id = unendorsed("5").deposit(ann).text_at("id")
    expect outcome(good("5").correct(ann, id)) == "accepted"

    replies = simulate(only: [], () => tasks.map_index(10, _ => good("1").deposit(ann)))
    expect replies.count(reply => reply.status() == 201) == 1 and replies.count(is_capped) == 9
    expect stored_rows("items").size == 2
  })
}

test "by default a member makes 50 items a day, though all of them are rejected" {
  with_server(() => {
    ann = new_member("ann", "0")
    for _ in 0..50 {
      expect outcome(good("1").deposit(ann)) == "rejected over_daily_limit"
    }

    expect is_capped(good("1").deposit(ann))
  })
}

test "a weekend shares Monday's cap, and a correction leaves its item on the day that it was made" {
  with_settings(["DAILY_ITEMS=1"], () => {
    ann = new_member("ann")
    move_clock(24h * 4)
    fridays = unendorsed("10").deposit(ann).text_at("id")

    move_clock(24h)
    expect outcome(good("10").correct(ann, fridays)) == "accepted"
    expect good("20").deposit(ann).text_at("original.business_day") == "2027-03-08"
    for _ in ["Sunday", "Monday"] {
      move_clock(24h)
      expect is_capped(good("30").deposit(ann))
    }

    move_clock(24h)
    expect outcome(good("30").deposit(ann)) == "accepted"
  })
}

test "an app that waits as long as Retry-After says is let in, and one that waits less isn't" {
  with_settings(["DAILY_ITEMS=1", "CUTOFF=17:00"], () => {
    ann = new_member("ann")
    _ = good("10").deposit(ann)
    seconds = good("20").deposit(ann).header("retry-after").to_int() else panic("it's a number")
    move_clock(Duration.from_seconds(seconds - 2))
    expect is_capped(good("20").deposit(ann))
    move_clock(2s)
    expect outcome(good("20").deposit(ann)) == "accepted"
  })
}

test "Retry-After is at most a day, though holidays put the business day's end further off" {
  with_settings(["DAILY_ITEMS=1", "HOLIDAYS=2027-03-01,2027-03-02"], () => {
    ann = new_member("ann")
    _ = good("10").deposit(ann)
    second = good("20").deposit(ann)
    expect is_capped(second) and second.header("retry-after") == "86400"
  })
}

test "a new cap counts the day's earlier items, and a lower one stops no correction" {
  with_settings(["DAILY_ITEMS=2"], () => {
    ann = new_member("ann")
    _ = good("10").deposit(ann)
    id = unendorsed("20").deposit(ann).text_at("id")

    start(["DAILY_ITEMS=1"])
    expect is_capped(good("30").deposit(ann))
    expect outcome(good("20").correct(ann, id)) == "accepted"

    start(["DAILY_ITEMS=3"])
    expect outcome(good("30").deposit(ann)) == "accepted"
    expect is_capped(good("40").deposit(ann))
  })
}
