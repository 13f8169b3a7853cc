// Calls to the server about hives, their inspections and their destructions. A hive is named by its
// tag.
import calls { Edit, ExportCall }
import time { Date }
import server/scenarios { TestClient }
import ../../share/findings { Finding }
import ../destructions { ShownDestruction }
import ../history
import ../hives { BatchSize, Details }
import ../inspections { NewInspection, Round }
import ../records { Note, Tag }

// Adds the hives H1, H2 and so on to Home yard, where every setup has them.
pub fn add_hives(member: TestClient, count: BatchSize) {
  member.send(Server.hives.add("H1", count, "Home yard"))
}

pub fn hive_id(member: TestClient, tag: Str) -> Text {
  member.send(Server.hives.list()).first_where(hive => hive.tag == tag)?.id
    else panic("no such tag")
}

pub fn retirement(member: TestClient, tag: Str) -> ExportCall<Details> {
  id = hive_id(member, tag)
  details = member.send(Server.hives.one(id)).details
  Server.hives.update(id, Edit.of(details, Details { ..details, is_retired: true }))
}

pub fn rename(bea: TestClient, from: Str, to: Tag) {
  id = hive_id(bea, from)
  details = bea.send(Server.hives.one(id)).details
  _ = bea.send(Server.hives.update(id, Edit.of(details, Details { ..details, tag: to })))
}

// ## Inspections

pub fn healthy(day: Date, note: Note = "") -> NewInspection {
  NewInspection { day, finding: :healthy, strength: 9, note }
}

pub fn inspect(bea: TestClient, tag: Str, day: Date, finding: Finding) {
  inspection = NewInspection { day, finding, strength: none, note: "Lab ref 77" }
  bea.send(Server.inspections.record(hive_id(bea, tag), inspection))
}

pub fn record_round(bea: TestClient, tags: [Str], day: Date) {
  bea.send(Server.inspections.record_round(tags.map(tag => hive_id(bea, tag)), Round { day }))
}

// Strikes out the one that was recorded last, whatever its day.
pub fn strike_last_inspection(bea: TestClient, tag: Str) {
  entries = bea.send(Server.history.of_hive(hive_id(bea, tag)))
  ids = entries.filter_map(it => if it.event is :inspected(shown) { some(shown.id) } else { none })
  bea.send(Server.inspections.strike(ids.max() else panic("it has been inspected"), "Wrong hive"))
}

// ## Destructions

pub fn destroy(bea: TestClient, tag: Str, day: Date) {
  bea.send(Server.destructions.record(hive_id(bea, tag), day, "Burned"))
}

pub fn destructions_of(member: TestClient, tag: Str) -> List<ShownDestruction> {
  entries = member.send(Server.history.of_hive(hive_id(member, tag)))
  entries.filter_map(it => if it.event is :destroyed(found) { some(found) } else { none })
}

// Returns the id of the one that was recorded last.
pub fn last_destruction(member: TestClient, tag: Str) -> Text {
  destructions_of(member, tag).map(it => it.id).max() else panic("it has been destroyed")
}

pub fn strike_destruction(bea: TestClient, tag: Str) {
  bea.send(Server.destructions.strike(last_destruction(bea, tag), "Wrong hive"))
}
