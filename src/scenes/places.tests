// Districts, and the slopes in them.
import tasks
import ../main { with_server }
import ./team { join, named, new_team, slope_body }

with main

test "reviewers add and rename districts, and no two share a name" {
  with_server(() => {
    team = new_team()
    expect team.mapper.post("/districts", named("Rasuwa")).status() == 403
    expect team.reviewer.post("/districts", named(" GORKHA")).status() == 409

    id = team.reviewer.post("/districts", named("Rasua")).int_at("id")
    expect team.reviewer.put("/districts/{id}", named("gorkha")).status() == 409
    expect team.reviewer.put("/districts/{id}", named("रसुवा")).status() == 200
    expect team.reviewer.put("/districts/99", named("Dolakha")).status() == 404
    expect team.mapper.get("/districts").text_at("items.1.name") == "रसुवा"
  })
}

test "mappers add slopes, and reviewers correct them" {
  with_server(() => {
    (gorkha, rasuwa) = (new_team(), new_team("Rasuwa"))
    slope = gorkha.add_slope("Barpak")
    expect gorkha.mapper.post("/slopes", slope_body(99, "Laprak")).status() == 404
    expect gorkha.mapper.post("/slopes", slope_body(gorkha.district, "Laprak", 91.0)).status()
      == 400

    moved = slope_body(rasuwa.district, "Langtang")
    expect gorkha.mapper.put("/slopes/{slope}", moved).status() == 403
    expect gorkha.reviewer.put("/slopes/{slope}", moved).status() == 200
    expect gorkha.mapper.get("/slopes?district_id={gorkha.district}").json_at("items") == "[]"
    expect gorkha.mapper.get("/slopes?district_id={rasuwa.district}").json_at("items")
      == `[{"id":1,"district_id":2,"name":"Langtang","latitude":28.2,"longitude":84.75}]`
    expect gorkha.mapper.get("/slopes?district_id=99").status() == 404
  })
}

test "when two mappers add the same slope at once, it's only entered once" {
  with_server(() => {
    team = new_team()
    (mappers, spellings) = ([team.mapper, join("bina", "mapper")], ["Barpak", "barpak "])
    statuses = tasks.map_index(2, i => {
      mappers[i].post("/slopes", slope_body(team.district, spellings[i])).status()
    })

    expect statuses.sorted() == [201, 409]
  })
}
