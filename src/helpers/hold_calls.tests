// Calls to the server about suspicions, holds and clearings.
import calls { Seen }
import time { Date }
import server/scenarios { TestClient }
import ../clearings { Grounds }
import ../history
import ../holds
import ../suspicions
import ./dates { march }
import ./hive_calls { hive_id }

pub fn mark_suspect(bea: TestClient, tag: Str, since: Date) -> Text {
  bea.send(Server.suspicions.mark(hive_id(bea, tag), since, "Ropy brood"))
}

pub fn held_tags(member: TestClient) -> Text {
  member.send(Server.holds.list()).map(it => it.hive.tag).join(" ")
}

// The reasons that hold a hive now, as its screen would send them back.
pub fn seen_grounds(member: TestClient, tag: Str) -> Seen<Grounds> {
  Seen.of(member.send(Server.holds.of_hive(hive_id(member, tag))).grounds)
}

pub fn clear_hive(bea: TestClient, tag: Str) {
  bea.send(Server.holds.clear(seen_grounds(bea, tag), march(1), "Tested clean"))
}

pub fn cleared_on(member: TestClient, tag: Str) -> Date? {
  history = member.send(Server.history.of_hive(hive_id(member, tag)))
  history.first_where(entry => entry.event is :cleared(_))?.day
}
