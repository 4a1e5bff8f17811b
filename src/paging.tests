import server/scenarios { Reply, TestClient }
import ./helpers { good, member_id, new_member, outcome, teller, with_settings }

with scenarios

fn is_last_page(page: Reply, size: Int) -> Bool {
  page.int_at("items.size") == size and page.json_at("next") == "null"
}

test "each list has 50 items to a page, unless it's asked for 1 to 200" {
  with_settings(["DAILY_ITEMS=100"], () => {
    (ann, staff) = (new_member("ann"), teller())
    for _ in 0..51 { expect outcome(good("1").deposit(ann)) == "accepted" }

    lists: List<(TestClient, Text)> = [
      (ann, "/deposits"),
      (staff, "/staff/members/{member_id(ann)}/deposits"),
      (staff, "/staff/queue"),
    ]

    for (client, path) in lists {
      first = client.get(path)
      expect first.int_at("items.size") == 50
      expect is_last_page(client.get("{path}?from={first.text_at("next")}"), 1)
      expect is_last_page(client.get("{path}?limit=200"), 51)
      for limit in [0, 201] { expect client.get("{path}?limit={limit}").status() == 400 }
    }
  })
}
