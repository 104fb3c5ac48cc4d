// The report's totals and its events' lines. Episodes and spans have files of their own.
import ../main { with_server }
import ./team { new_team }

with main

test "the report counts a slide for each event that fits, and once in the total" {
  with_server(() => {
    (gorkha, rasuwa) = (new_team(), new_team("Rasuwa"))
    _ = gorkha.add_event("Monsoon", "2024-06-10", "2024-09-30")
    _ = gorkha.add_event("Tremor", "2024-07-04", "2024-07-04")
    _ = rasuwa.add_event("Monsoon", "2024-06-10", "2024-09-30")

    either = gorkha.add_slide("Either", "2024-07-01", "2024-07-10")
    _ = gorkha.see_fresh(either, "2024-10-10", since: "2024-07-10")
    _ = gorkha.add_slide("Surely the monsoon", "2024-08-01", "2024-08-10")
    _ = gorkha.add_slide("Perhaps the monsoon", "2024-09-20", "2024-10-10")
    _ = gorkha.add_slide("Disputed", "2024-08-10", "2024-08-01")
    _ = gorkha.see(gorkha.add_slope("Old scar"), "2024-06-20", "failed")
    _ = gorkha.see(gorkha.add_slope("Standing"), "2024-06-20", "intact")
    _ = rasuwa.add_slide("Dry season", "2024-01-01", "2024-02-01")

    all = gorkha.mapper.get("/report")
    expect all.int_at("slides") == 6 and all.int_at("contradicted") == 1
    expect all.json_at("first_failures")
      == `{"assigned":2,"ambiguous":1,"unexplained":1,"undated":1}`
    expect all.json_at("renewed_movements")
      == `{"assigned":1,"ambiguous":0,"unexplained":0,"undated":0}`
    expect all.json_at("events.0.first_failures") == `{"certain":2,"possible":2,"assigned":2}`
    expect all.json_at("events.0.renewed_movements") == `{"certain":0,"possible":1,"assigned":1}`
    expect all.json_at("events.1.first_failures") == `{"certain":0,"possible":1,"assigned":0}`
    expect all.json_at("events.2.first_failures") == `{"certain":0,"possible":0,"assigned":0}`

    one = gorkha.mapper.get("/report?district_id={rasuwa.district}")
    expect one.int_at("slides") == 1 and one.int_at("events.size") == 1
    expect gorkha.mapper.get("/report?district_id=99").status() == 404
  })
}
