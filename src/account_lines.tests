// An upload whose account line wasn't fully read can't be matched with other uploads of its check.
import server/scenarios { checkpoint, last_as_reply, wait }
import ./helpers { Check, good, new_member, outcome, post_item, teller, with_server }

with scenarios

const advice: Str = "Photograph the check again, with the numbers along the bottom clear."

test "a check with an unread digit is rejected, and its correction is matched with the first" {
  with_server(() => {
    (ann, staff) = (new_member("ann"), teller())
    a = good("60").deposit(ann).text_at("id")
    wait(1m)

    since = checkpoint()
    unread = good("60").with_line("T123456780T 44556?7U 1001").deposit(ann)
    expect unread.status() == 201 and outcome(unread) == "rejected unreadable_account_line"
    expect unread.text_at("original.reasons.0.message").contains(advice)
    expect unread.json_at("deposited_before") == "null"
    expect staff.get("/staff/queue").int_at("items.size") == 1
    expect ann.get("/me").json_at("accepted_today") == "60.00"
    wait(1m)
    expect last_as_reply(since.outgoing_calls("MAIL ann@example.com")).contains(advice)

    b = unread.text_at("id")
    corrected = good("60").correct(ann, b)
    expect outcome(corrected) == "accepted" and corrected.text_at("deposited_before.id") == a
    expect post_item(staff, a).status() == 204
    refusal = post_item(staff, b)
    expect refusal.status() == 409 and refusal.text_at("error") == "check_already_posted"
  })
}

test "a line with no digit is rejected, in a correction too, and that reason comes last" {
  with_server(() => {
    ann = new_member("ann")
    item = good("50").with_line("unreadable").deposit(ann)
    expect outcome(item) == "rejected unreadable_account_line"

    id = item.text_at("id")
    corrected = good("50").with_line("T?????????T ???????U ????").correct(ann, id)
    expect corrected.status() == 200 and outcome(corrected) == "rejected unreadable_account_line"
    expect good("50").correct(ann, id).text_at("error") == "already_corrected"

    worst = Check { keyed: "1500", read: "1400", is_endorsed: false, account_line: "????" }
    expect outcome(worst.deposit(ann))
      == "rejected missing_endorsement amount_mismatch over_daily_limit unreadable_account_line"
    expect outcome(good("7").with_line("T7T").deposit(ann)) == "accepted"
  })
}

test "a line has at most 200 bytes" {
  with_server(() => {
    ann = new_member("ann")
    expect outcome(good("10").with_line("1".repeat(200)).deposit(ann)) == "accepted"
    for line in ["1".repeat(201), "1" + "é".repeat(100)] {
      refusal = good("10").with_line(line).deposit(ann)
      expect refusal.status() == 400 and refusal.text_at("field") == "capture"
    }

    expect ann.get("/deposits").int_at("items.size") == 1
  })
}
