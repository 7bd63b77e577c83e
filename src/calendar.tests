import keys
import server/scenarios
import ./scenes { add_person, with_server }

fn february(day: Int) -> Date { Date.of(2027, 2, day) else panic("no such day") }

test "a holiday is one even at a weekend" {
  holidays = Set.of([february(9), february(13)])
  expect [5, 6, 7, 8, 9, 13].map(day => kind_of(february(day), holidays))
    == [:weekday, :weekend, :weekend, :weekday, :holiday, :holiday]
}

test "a curator lists the holidays" with scenarios, Keys, KeyChecks = scenes.test_keys() {
  with_server(() => {
    curator = add_person("cy", "curator")
    for day in ["2027-02-15", "2027-02-15", "2027-02-16", "1900-01-01"] {
      expect curator.put("/holidays/{day}", "").status() == 204
    }

    expect curator.put("/holidays/0000-01-01", "").status() == 404
    expect curator.put("/holidays/2027-02-30", "").status() == 404
    expect curator.delete("/holidays/2027-02-16").status() == 204
    expect curator.delete("/holidays/2027-02-16").status() == 404
    expect curator.get("/holidays").json_at("items")
      == `[{"day":"1900-01-01"},{"day":"2027-02-15"}]`
  })
}
