import calls { Seen }
import server/access_test { Customer }
import server/scenarios { TestClient, anonymous }
import server/two_worlds
import ./clearings { Grounds }
import ./hives
import ./inspections { Round }
import ./main { play }
import ./papers { Paper }
import ./people
import ./ready
import ./records { Tag }
import ./helpers/accounts { beekeeper, crew, invited }
import ./helpers/dates { march }
import ./helpers/hive_calls { add_hives, healthy, hive_id }
import ./helpers/hold_calls { mark_suspect }
import ./helpers/truck_calls { add_truck }

// This finds each export by itself. It fails if the crew can use one that isn't listed below, or if
// someone who has signed out or been disabled can use any.
test "each route refuses those whom it isn't for" with scenarios {
  set_time_limit(5m)
  access_test.run(play, set_up_users, [:shared("/*")])  // Everyone works on the same record.
}

// This plays a scene twice, changing only a secret, and fails if any route then sends an outsider
// something different.
test "only the beekeeper can tell what someone's email address is" with scenarios {
  set_time_limit(5m)
  two_worlds.run(play, worlds => {
    (bea, cal) = (beekeeper(), crew("cal"))
    _ = worlds.secretly_either(
      owner: bea,
      outsiders: [cal, anonymous()],
      () => bea.post_call(Server.people.invite("Ann", "ann@example.com", :crew)),
      () => bea.post_call(Server.people.invite("Ann", "amy@example.com", :crew)),
    )
    try_clearing_together([cal, anonymous()])
  })
}

test "only the beekeeper can tell what her inspection notes say" with scenarios {
  set_time_limit(5m)
  two_worlds.run(play, worlds => {
    (bea, cal) = (beekeeper(), crew("cal"))
    add_hives(bea, 1)
    id = hive_id(cal, "H1")
    _ = worlds.secretly_either(
      owner: bea,
      outsiders: [cal, anonymous()],
      () => bea.post_call(Server.inspections.record(id, healthy(march(1), note: "Call the lab"))),
      () => bea.post_call(Server.inspections.record(id, healthy(march(1)))),
    )
    try_clearing_together([cal, anonymous()])
  })
}

test "only the beekeeper can tell what a round's note says" with scenarios {
  set_time_limit(5m)
  two_worlds.run(play, worlds => {
    (bea, cal) = (beekeeper(), crew("cal"))
    add_hives(bea, 2)
    ids = ["H1", "H2"].map(tag => hive_id(cal, tag))
    round = Round { day: march(1), note: "Call the lab" }
    _ = worlds.secretly_either(
      owner: bea,
      outsiders: [cal, anonymous()],
      () => bea.post_call(Server.inspections.record_round(ids, round)),
      () => bea.post_call(Server.inspections.record_round(ids, Round { ..round, note: "" })),
    )
    try_clearing_together([cal, anonymous()])
  })
}

// `two_worlds` can't make up this call's arguments, so each outsider sends it.
fn try_clearing_together(outsiders: [TestClient]) {
  seen = Seen<List<Grounds>>.of([Grounds { hive_id: "any", keys: [] }])
  for outsider in outsiders {
    expect outsider.post_call(Server.ready.clear(seen, march(1), "Clean")).status() is 401 | 403
  }
}

// What they may use comes after `except`, so that a route that's added later is refused too.
const closed_to_crew = """
  /_calls/* except /_calls/session /_calls/sign_out /_calls/reset/* /_calls/account/sign_in
  /_calls/account/me /_calls/account/change_password
  /_calls/hives/list /_calls/hives/yards /_calls/hives/add /_calls/hives/one /_calls/history/of_hive
  /_calls/moves/list /_calls/moves/record /_calls/moves/forecast /_calls/moves/strike
  /_calls/moves/correct /_calls/holds/list /_calls/holds/of_hive
  /_calls/trucks/* /_calls/loading/* /_calls/traces/* /_calls/papers/fingerprint
  """

const closed_to_strangers =
  "/_calls/* except /_calls/session /_calls/sign_out /_calls/reset/* /_calls/account/sign_in"

// This is called for each of two users, on one server.
fn set_up_users(name: Str) -> Customer {
  (member, signed_out, bea) = (crew(name), crew("old-{name}"), beekeeper())
  expect signed_out.post("/_calls/sign_out", "").status() == 204
  (leaver, leaver_id) = invited("left-{name}", :beekeeper)
  bea.send(Server.people.set_disabled(leaver_id, true))
  ask_for_fingerprints(member, bea, name)
  Customer {
    people: [member],
    staff: [copy bea],
    staff_only: ["/_calls/people/*"],
    refused: [
      (signed_out, closed_to_strangers),
      (leaver, closed_to_strangers),
      (crew("hand-{name}"), closed_to_crew),
    ],
  }
}

// `access_test` can't make up the ids that are inside this call's argument.
fn ask_for_fingerprints(member: TestClient, bea: TestClient, name: Str) {
  tag = Tag.of("P-{name}") else panic("a user's name is short")
  bea.send(Server.hives.add(tag, 1, "Home yard"))
  (suspicion, truck) = (mark_suspect(bea, tag, march(1)), add_truck(member, "Flatbed"))
  for paper in [Paper.trace(suspicion), :truck(truck)] {
    _ = member.send(Server.papers.fingerprint(paper))
  }
}
