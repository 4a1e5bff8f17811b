// Runs generated actions on the server and on a plain list of items, and compares the replies, the
// mail, the totals, the queue and the days after each. The model is written from SPEC.md and
// NOTES.md, and calls none of the server's code.
import json
import time
import server/scenarios {
  Checkpoint, Reply, TestClient, checkpoint, kill, last_as_reply, move_clock, start, wait,
}
import ./helpers {
  Check, day_figures, member_id, new_member, outcome, post_anyway, post_item, send_back, set_limit,
  teller, with_settings,
}

with scenarios

type Member = ann | bo

// Amounts are whole dollars. There are few, so that checks recur and totals meet the limit exactly.
table Form  | keyed: Int | read: Int | is_endorsed: Bool | line: Str {
  small     | 40         | 40        | true              | "T12T 34U"
  large     | 60         | 60        | true              | "T12T 34U"
  miskeyed  | 60         | 40        | true              | "T12T 34U"
  unsigned  | 40         | 40        | false             | "T12T 34U"
  smudged   | 40         | 40        | true              | "T12T 3?U"
  unrelated | 20         | 20        | true              | "T56T 78U"
}

table Limit | dollars: Int {
  low       | 40
  high      | 160
}

// The scene begins at 09:00, so these reach midnight, the end of a window and the weekend.
table Pause   | hours: Int {
  short       | 1
  to_midnight | 15
  one_window  | 30
  long        | 96
}

// No run of generated actions reaches the loose one.
table Cap | items: Int {
  tight   | 2
  loose   | 50
}

const first_limit = 100
const window_hours = 30

// A u8 picks an item, counting back from the newest.
type Action =
  | deposit(Member, Form)
  | correct(u8, Form)
  | correct_anothers(u8)
  | set_limit(Member, Limit)
  | post(u8)
  | post_anyway(u8)
  | send_back(u8)
  | pause(Pause)
  | crash

type Actions = List<Action> where it.size <= 16

data ModelItem {
  id: Text,
  member: Member,
  original: Form,
  made_at_hour: Int,
  made_on_day: Int,
  is_accepted: Bool,
  is_corrected: Bool,
}

data Acceptance {
  id: Text,
  member: Member,
  dollars: Int,
  day: Int,
  at: Text,
  warning: Text,  // `deposited_before`, as JSON
  is_posted: Bool = false,
  is_returned: Bool = false,
}

fn Acceptance.is_waiting(self) -> Bool { not @is_posted and not @is_returned }

data Model {
  staff: TestClient,
  clients: List<TestClient>,
  cap: Cap,
  limits: List<Int> = [first_limit, first_limit],
  hour: Int = 9,  // since the start of Monday
  items: List<ModelItem> = [],
  accepted: List<Acceptance> = [],
}

fn Model.client(self, member: Member) -> TestClient { @clients[Int(member)] }

// Days are counted from that Monday.
fn Model.business_day(self) -> Int {
  day = @hour / 24
  if day % 7 < 5 { day } else { day.round_up(7) }
}

fn date_of(day: Int) -> Text {
  "{time.Date.of(2027, 3, 1)?.plus_days(day) else panic("that's a date")}"
}

fn Model.used_today(self, member: Member) -> Int {
  today = @accepted.filter(it => it.member == member and it.day == @business_day())
  today.filter(it => it.is_posted or not it.is_returned).sum(it => it.dollars)
}

fn Form.check(self) -> Check {
  Check { keyed: "{@keyed}", read: "{@read}", is_endorsed: @is_endorsed, account_line: @line }
}

// No two of the table's lines have the same digits.
fn Form.differs_from(self, original: Form) -> Bool {
  @line != original.line
    and not Set.of([@keyed, @read]).has_any(Set.of([original.keyed, original.read]))
}

// Expects the right decision in `reply` and in one mail, and returns whether it was an acceptance.
fn Model.decide(
  edit self,
  member: Member,
  form: Form,
  attempt: Str,
  reply: Reply,
  since: Checkpoint,
) -> Bool {
  var reasons = ""
  if not form.is_endorsed { reasons += " missing_endorsement" }
  if form.keyed != form.read { reasons += " amount_mismatch" }
  if @used_today(member) + form.keyed > @limits[Int(member)] { reasons += " over_daily_limit" }
  if form == :smudged { reasons += " unreadable_account_line" }

  (id, day) = (reply.text_at("id"), @business_day())
  verdict = if reasons.is_empty() { "accepted" } else { "rejected" }
  expect outcome(reply) == "{verdict}{reasons}"
  expect reply.text_at("{attempt}.business_day") == date_of(day)

  wait(2s)
  letter = last_as_reply(since.outgoing_calls("MAIL {member}@example.com"))
  expect letter.header("subject").ends_with("deposit of ${form.keyed}.00 was {verdict}")
  expect letter.contains(id)
    and letter.contains("business day {date_of(day)}") == reasons.is_empty()

  // Accepted checks of one amount have one line here, and the clock only goes forward.
  earlier = @accepted.first_where(it => {
    reasons.is_empty() and it.member == member and it.dollars == form.keyed and not it.is_returned
  })

  warning =
    earlier.map(it => json.object().put("id", it.id).put("accepted_at", it.at).finish()) else "null"
  expect reply.json_at("deposited_before") == warning
  expect letter.contains("already deposited") == (earlier is not none)
  if earlier is some(named) { expect letter.contains(named.id) }

  if reasons.is_empty() {
    at = reply.text_at("{attempt}.decided_at")
    @accepted.push(Acceptance { id, member, dollars: form.keyed, day, at, warning })
  }

  reasons.is_empty()
}

fn Model.pick(self, back: u8) -> Int? {
  if @items.is_empty() { none } else { @items.size - 1 - back % @items.size }
}

fn Model.refusal(self, item: ModelItem) -> Text? {
  if item.is_corrected { return "already_corrected" }
  if item.is_accepted { return "not_rejected" }
  if @hour >= item.made_at_hour + window_hours { return "window_closed" }
  none
}

fn Model.post(edit self, id: Str, allows_duplicate: Bool) {
  reply = post_item(@staff, id, "?allow_duplicate={allows_duplicate}")
  at = @accepted.find_where(it => it.id == id and it.is_waiting()) else {
    expect reply.status() == 404
    return
  }

  // Accepted checks of one amount have one line here.
  rivals = @accepted.filter(
    it => it.is_posted and not it.is_returned and it.dollars == @accepted[at].dollars
  )
  if rivals.is_empty() or allows_duplicate {
    expect reply.status() == 204
    @accepted[at].is_posted = true
  } else {
    expect reply.status() == 409 and rivals.any(it => reply.text_at("message").contains(it.id))
  }
}

// Returns whether the item was returned.
fn Model.send_back(edit self, item: ModelItem, since: Checkpoint) -> Bool {
  reply = send_back(@staff, item.id, "unpaid")
  at = @accepted.find_where(it => it.id == item.id and not it.is_returned) else {
    code = if item.is_accepted { "already_returned" } else { "not_accepted" }
    expect reply.status() == 409 and reply.text_at("error") == code
    return false
  }

  expect reply.status() == 200 and outcome(reply) == "returned"
  @accepted[at].is_returned = true

  wait(2s)
  letter = last_as_reply(since.outgoing_calls("MAIL {item.member}@example.com"))
  expect letter.header("subject") == "Your deposit of ${@accepted[at].dollars}.00 was returned"
  expect letter.contains(item.id)
  true
}

// Returns whether the action calls for a mail.
fn Model.act(edit self, action: Action, since: Checkpoint) -> Bool {
  match action {
    :deposit(member, form) => {
      reply = form.check().deposit(@client(member))
      if @items.count(it => it.member == member and it.made_on_day == @business_day())
          >= @cap.items {
        expect reply.status() == 429 and reply.text_at("error") == "too_many_items"
        return false
      }

      is_accepted = @decide(member, form, "original", reply, since)
      @items.push(ModelItem {
        id: reply.text_at("id"),
        member,
        original: form,
        made_at_hour: @hour,
        made_on_day: @business_day(),
        is_accepted,
        is_corrected: false,
      })

      return true
    }
    :correct(back, form) => if @pick(back) is some(at) {
      item = @items[at]
      reply = form.check().correct(@client(item.member), item.id)
      if @refusal(item) is some(code) {
        expect reply.text_at("error") == code
        return false
      }

      if form.differs_from(item.original) {
        expect reply.status() == 409 and reply.text_at("error") == "different_check"
        return false
      }

      is_accepted = @decide(item.member, form, "correction", reply, since)
      @items[at] = ModelItem { ..item, is_accepted, is_corrected: true }
      return true
    }
    :correct_anothers(back) => if @pick(back) is some(at) {
      stranger = @clients[1 - Int(@items[at].member)]
      expect Form.small.check().correct(stranger, @items[at].id).status() == 404
    }
    :set_limit(member, limit) => {
      expect set_limit(@staff, member_id(@client(member)), "{limit.dollars}").status() == 200
      @limits[Int(member)] = limit.dollars
    }
    :post(back) => if @pick(back) is some(at) { @post(@items[at].id, false) }
    :post_anyway(back) => if @pick(back) is some(at) { @post(@items[at].id, true) }
    :send_back(back) => if @pick(back) is some(at) { return @send_back(@items[at], since) }
    :pause(pause) => {
      move_clock(1h * pause.hours)
      @hour += pause.hours
    }
    :crash => {
      kill()
      start([])
    }
  }

  false
}

fn Model.compare_member(self, member: Member) {
  me = @client(member).get("/me")
  expect me.json_at("accepted_today") == "{@used_today(member)}.00"
  expect me.json_at("daily_limit") == "{@limits[Int(member)]}.00"

  (own, listed) = (@items.filter(it => it.member == member), @client(member).get("/deposits"))
  expect listed.int_at("items.size") == own.size
  for i, item in own.reversed() {
    expect listed.text_at("items.{i}.id") == item.id
    expect (listed.json_at("items.{i}.correction") != "null") == item.is_corrected
    expect (listed.json_at("items.{i}.correctable_until") != "null") == (@refusal(item) is none)

    acceptance = @accepted.first_where(it => it.id == item.id)
    expect (listed.json_at("items.{i}.posted") != "null") == (acceptance?.is_posted == true)
    expect listed.json_at("items.{i}.deposited_before") == (acceptance?.warning else "null")

    is_returned = acceptance?.is_returned == true
    status = if is_returned {
      "returned"
    } else if item.is_accepted {
      "accepted"
    } else {
      "rejected"
    }

    expect listed.text_at("items.{i}.status") == status
    expect (listed.json_at("items.{i}.returned") != "null") == is_returned
  }
}

fn Model.compare_queue(self) {
  (waiting, queue) = (@accepted.filter(it => it.is_waiting()), @staff.get("/staff/queue"))
  expect queue.int_at("items.size") == waiting.size
  for i, entry in waiting {
    expect queue.text_at("items.{i}.id") == entry.id
    expect queue.text_at("items.{i}.member_email") == "{entry.member}@example.com"
    expect queue.json_at("items.{i}.amount") == "{entry.dollars}.00"
    expect queue.text_at("items.{i}.business_day") == date_of(entry.day)
    expect queue.text_at("items.{i}.accepted_at") == entry.at

    // Accepted checks of one amount have one line here.
    first = @accepted.first_where(it => it.dollars == entry.dollars) else panic("this one is there")
    mark = if first.id == entry.id { "null" } else { "\"{first.id}\"" }
    expect queue.json_at("items.{i}.possible_duplicate_of") == mark
  }
}

fn Model.compare_day(self, day: Int) {
  all = @accepted.filter(it => it.day == day)
  groups = [
    all,
    all.filter(it => it.is_waiting()),
    all.filter(it => it.is_posted and not it.is_returned),
    all.filter(it => it.is_returned and not it.is_posted),
    all.filter(it => it.is_returned and it.is_posted),
  ]

  figures = groups.map(group => "{group.size} {group.sum(it => it.dollars)}.00")
  expect day_figures(@staff, date_of(day)) == figures.join(", ")
}

fn play(actions: [Action], cap: Cap) {
  with_settings(["CORRECTION_WINDOW={window_hours}h", "DAILY_ITEMS={cap.items}"], () => {
    clients = Member.all.map(member => new_member(member.name, "{first_limit}"))
    var model = Model { staff: teller(), clients, cap }
    for action in actions {
      since = checkpoint()
      is_mailed = model.act(action, since)
      wait(2s)
      expect since.outgoing_calls("MAIL").size == if is_mailed { 1 } else { 0 }
      for member in Member.all { model.compare_member(member) }
      model.compare_queue()
      for day in Set.of(model.accepted.map(it => it.day) + [model.business_day()]) {
        model.compare_day(day)
      }
    }
  })
}

test "the server agrees with a plain list of items" (actions: Actions, cap: Cap) {
  set_time_limit(5m)
  play(actions, cap)
}

// Generated actions are mostly few, so this makes sure of a long run that reaches each refusal.
test "the server agrees with the list through a busy week" {
  actions: List<Action> = [
    :deposit(:ann, :miskeyed),
    :deposit(:ann, :large),
    :deposit(:bo, :small),
    :deposit(:ann, :large),
    :correct(2, :small),
    :correct_anothers(0),
    :pause(:to_midnight),
    :correct(3, :small),
    :correct(3, :small),
    :post(2),
    :post(2),
    :crash,
    :post(1),
    :post(3),
    :post_anyway(3),
    :send_back(0),
    :send_back(1),
    :send_back(1),
    :pause(:to_midnight),
    :correct(0, :large),
    :pause(:long),
    :deposit(:bo, :large),
    :deposit(:bo, :unsigned),
    :set_limit(:bo, :low),
    :correct(0, :small),
    :pause(:one_window),
    :deposit(:bo, :small),
    :set_limit(:bo, :high),
    :correct(0, :small),
    :deposit(:bo, :large),
    :send_back(0),
    :post(0),
    :send_back(3),
    :deposit(:bo, :large),
    :post(0),
    :deposit(:ann, :smudged),
    :correct(0, :unrelated),
    :correct(0, :large),
    :correct(0, :smudged),
  ]

  play(actions, each(Cap.all))
}
