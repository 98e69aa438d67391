// Scenes about looking back over the weeks that have closed.
import server/scenarios { wait }
import ./scenes {
  buy, class_week, in_class, in_practice_week_2, new_trainee, plan_linerboard, sample_and_wait,
  set_recipe,
}

with scenarios

test "a player comes back to a report of profit and rejected rolls" {
  in_class(() => {
    (ann, bo) = (new_trainee("ann"), new_trainee("bo"))
    profit = plan_linerboard(ann)
    expect buy(ann, "kraft", 1).status() == 201
    expect set_recipe(ann, "1-copy_paper", "kraft", 1).status() == 200
    wait(class_week + 1m)
    sample_and_wait(bo, class_week)

    newest = ann.get("/reports?limit=1")
    expect newest.int_at("reports.0.week") == 2
    first = ann.get("/reports?from={newest.text_at("next")}")
    expect first.int_at("reports.size") == 1
    expect first.int_at("reports.0.profit") == profit - 320 - 300
    expect first.json_at("reports.0.costs") == `{"bales":3520,"samples":0,"machine":600,"rent":0}`
    expect first.json_at("reports.0.rolls.0").ends_with(
      `"blend":[{"lot":"kraft","bales":10}],"water_kg":500,"dirt_kg":0,"sludge_kg":180,`
        + `"roll":{"kg":4320,"strength":100,"brightness":30,"dirt":0,"fiber_mm":3.00},`
        + `"faults":[],"paid":`
        + "{profit + 3500}}"
    )
    expect first.json_at("reports.0.rolls.0.faults") == "[]"
    expect first.json_at("reports.0.rolls.1.faults") == `["too_light","too_dark"]`
    expect first.int_at("reports.0.rolls.1.paid") == 0
    expect bo.get("/reports").int_at("reports.1.rolls.size") == 0
  })
}

test "everyone sees the standings, and how much fresh pulp went into each week" {
  in_class(() => {
    (ann, bo) = (new_trainee("ann"), new_trainee("bo"))
    expect buy(ann, "1-news-town", 2).status() == 201
    expect set_recipe(ann, "1-fluting", "1-news-town", 2).status() == 200
    expect buy(bo, "kraft", 1).status() == 201
    expect set_recipe(bo, "1-fluting", "kraft", 1).status() == 200
    expect bo.get("/region").json_at("standings.0")
      == `{"mill":"ann","profit":0,"bales_used":{"fresh_pulp":0,"wastepaper":0}}`

    _ = plan_linerboard(bo)
    wait(class_week + 1m)
    expect bo.get("/region").json_at("standings.0")
      == `{"mill":"ann","profit":-440,"bales_used":{"fresh_pulp":0,"wastepaper":2}}`
    history = ann.get("/history")
    expect history.int_at("weeks.0.rolls") == 3 and history.int_at("weeks.0.rejected") == 2
    expect history.json_at("weeks.0.bales_used") == `{"fresh_pulp":11,"wastepaper":2}`
    expect history.int_at("weeks.0.supply.bales") > 78
  })
}

test "a page has from 1 to 100 weeks" {
  in_practice_week_2((ann, _, _) => {
    for path in ["/reports", "/history"] {
      for limit in [0, 101] { expect ann.get("{path}?limit={limit}").status() == 400 }
      page = ann.get("{path}?limit=100")
      expect page.status() == 200 and not page.contains(`"next"`)
    }
  })
}
