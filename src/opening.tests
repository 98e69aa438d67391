import random
import server/scenarios { anonymous, kill, start }
import ./scenes { in_class, new_trainee, open_mill, sign_up }

test "a player has one mill, with a name of its own, and it survives a crash" with scenarios {
  in_class(() => {
    (ann, bo) = (new_trainee("ann"), sign_up("bo"))
    kill()
    start([])
    expect ann.get("/mill").text_at("name") == "ann"
    expect bo.get("/mill").text_at("error") == "no_mill"
    expect open_mill(ann, "Second").text_at("error") == "has_mill"
    expect open_mill(bo, " ANN").text_at("error") == "name_taken"
    for name in ["", " ", "a\nb", "a".repeat(41)] { expect open_mill(bo, name).status() == 400 }
    expect open_mill(anonymous(), "Ghost").status() == 401
  })
}

test "in a full region, an opening is refused for a second mill first, and for its name last" {
  var state = State {}, rng = random.new(1)
  for i in 0..199 { _ = open(edit state, "{i}", "Mill {i}", none, edit rng) }
  expect open(edit state, "ann", "MILL 0", none, edit rng) fails :name_taken
  expect open(edit state, "ann", "Alder", none, edit rng).name == "Alder"
  expect open(edit state, "ann", "Alder", none, edit rng) fails :has_mill
  expect open(edit state, "bo", "Alder", none, edit rng) fails :region_full
}
