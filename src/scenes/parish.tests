// The parish that most scenes start from, and the stories that several subjects share.
import server/scenarios { TestClient }
import ./client {
  add_purpose, appoint_leader, close, correct, joined, log_in, move, Parishioner, record_gift,
  spend,
}

// Tess is the treasurer, and Lee leads the roof. Nothing has been given. Keep this small, since the
// longer a scene is, the fewer orders of its races are tried.
pub data Parish {
  tess: TestClient,
  ann: Parishioner,
  bo: Parishioner,
  lee: Parishioner,
  roof: Text,
  heating: Text,
}

pub fn set_up_parish() -> Parish {
  tess = log_in("tess")
  (ann, bo, lee) = (joined(tess, "ann"), joined(tess, "bo"), joined(tess, "lee"))
  (roof, heating) = (add_purpose(tess, "Roof"), add_purpose(tess, "Heating"))
  appoint_leader(tess, roof, lee.id)
  Parish { tess, ann, bo, lee, roof, heating }
}

// Max joins, and leads the heating.
pub fn Parish.appoint_max(self) -> Parishioner {
  max = joined(@tess, "max")
  appoint_leader(@tess, @heating, max.id)
  max
}

pub data Appeal { cy: Parishioner, from_ann: Text, from_bo: Text, slates: Text }

// Ann gives 100 and Bo 50 for the roof, whose slates cost 60. Cy joins, and gives 30 for the
// heating.
pub fn Parish.hold_appeal(self) -> Appeal {
  cy = joined(@tess, "cy")
  from_ann = record_gift(@tess, @ann, 100, @roof, on: "2027-01-02")
  from_bo = record_gift(@tess, @bo, 50, @roof, on: "2027-01-03")
  _ = record_gift(@tess, cy, 30, @heating, on: "2027-01-04")
  slates = spend(@lee.client, @roof, 60, "Slates").text_at("id")
  Appeal { cy, from_ann, from_bo, slates }
}

// Goes on from the appeal, and leaves Ann's gift in three parts: 45 for the roof, 40 for the
// heating and 15 of general money. Returns the ids of the last two.
pub fn Parish.move_twice(self, appeal: Appeal) -> (Text, Text) {
  expect close(@tess, @roof).status() == 200
  for_heating = move(@ann.client, appeal.from_ann, @heating).text_at("id")
  expect spend(@tess, @heating, 50).status() == 201
  expect correct(@tess, "/expenses/{appeal.slates}", 45).status() == 200
  (for_heating, move(@ann.client, appeal.from_ann, none).text_at("id"))
}
