import server/scenarios
import ./scenes { in_practice_week_2, refusal, sign_up }

test "a player with no mill can look, but makes no move until they open one" with scenarios {
  in_practice_week_2((ann, _, _) => {
    di = sign_up("di")
    for refused in [
      scenes.sample(di, "1-boxes-town"),
      scenes.set_recipe(di, "2-fluting", "kraft", 1),
      di.delete("/recipes/2-fluting"),
      di.delete("/bids/2-boxes-town"),
    ] {
      expect refusal(refused) == (404, "no_mill")
    }

    expect di.get("/reports").json_at("reports") == "[]"
    expect di.get("/market").body == ann.get("/market").body
    expect di.post("/mill", `{"name":"Dale","invitation":7}`).status() == 400
    expect di.post("/mill", `{"name":"Dale","invitation":null}`).status() == 201
  })
}
