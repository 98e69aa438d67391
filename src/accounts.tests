// Scenes about leaving.
import time
import server/scenarios { TestClient, wait }
import ./scenes { bid, in_week_2 }

with scenarios

fn standings(viewer: TestClient) -> List<Text> {
  region = viewer.get("/region")
  List.filled_by(region.int_at("standings.size"), i => region.text_at("standings.{i}.mill"))
}

// Deletes the account that long before the deadline. The simulated disk takes 8 ms to save that.
fn leave_late(leaver: TestClient, time_left: Duration) {
  closes_at = time.parse(leaver.get("/region").text_at("closes_at")) else panic("that's a time")
  wait(closes_at - Clock.now() - time_left)
  expect leaver.delete("/me").status() == 204 and Clock.now() < closes_at
}

test "a late leaver's bid takes no bales from a rival" {
  in_week_2((ann, _, cy) => {
    expect bid(ann, "2-boxes-town", 6, 100).status() == 200
    expect bid(cy, "2-boxes-town", 9, 200).status() == 200
    leave_late(cy, 10ms)
    wait(1s)
    expect ann.get("/reports").int_at("reports.0.bids.0.won") == 6
    expect ann.get("/history").json_at("weeks.0.tenders.2")
      == `{"lot":"2-boxes-town","bales":9,"sold":6,"lowest_price":100}`
  })
}

test "a late leaver's bid doesn't close the week" {
  in_week_2((ann, _, cy) => {
    expect bid(cy, "2-boxes-town", 9, 200).status() == 200
    leave_late(cy, 10ms)
    wait(1s)
    region = ann.get("/region")
    expect region.int_at("week") == 2 and not region.contains("closes_at")
  })
}

test "a leaver is out of the standings at once" {
  in_week_2((ann, _, cy) => {
    expect cy.delete("/me").status() == 204
    expect standings(ann) == ["Alder", "Birch"]
  })
}
