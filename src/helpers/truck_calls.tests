// Calls to the server about trucks.
import calls { Edit, ExportCall, Seen }
import time { Date }
import server/scenarios { TestClient }
import ../loading { Manifest }
import ../records { Plan, Room, TruckName, YardName }
import ../trucks
import ./dates { march }
import ./hive_calls { hive_id }

pub fn add_truck(
  member: TestClient,
  name: TruckName,
  room: Room = 10,
  day: Date = march(3),
) -> Text {
  member.send(Server.trucks.add(Plan { name, destination: "Orchard", day, room }))
}

// `from` is the yard that the caller's screen shows them in.
pub fn loading_of(
  member: TestClient,
  truck: Str,
  tags: [Str],
  from: Str = "Home yard",
) -> ExportCall<()> {
  Server.loading.load(truck, from, tags.map(tag => hive_id(member, tag)))
}

pub fn load_hives(member: TestClient, truck: Str, tags: [Str], from: Str = "Home yard") {
  member.send(loading_of(member, truck, tags, from: from))
}

pub fn aboard(member: TestClient, truck: Str) -> Text {
  member.send(Server.trucks.one(truck)).cargo.map(it => it.hive.tag).join(" ")
}

pub fn departure(member: TestClient, truck: Str) -> ExportCall<()> {
  hive_ids = member.send(Server.trucks.one(truck)).cargo.map(it => it.hive.id).sorted()
  Server.loading.depart(Seen.of(Manifest { truck_id: truck, destination: "Orchard", hive_ids }))
}

pub fn redirect(member: TestClient, truck: Str, destination: YardName) {
  plan = member.send(Server.trucks.one(truck)).plan
  _ = member.send(Server.trucks.replan(truck, Edit.of(plan, Plan { ..plan, destination })))
}

// Takes hives to another yard, on a truck of their own.
pub fn send_to(member: TestClient, destination: YardName, tags: [Str], from: Str = "Home yard") {
  truck = add_truck(member, "Pickup")
  redirect(member, truck, destination)
  load_hives(member, truck, tags, from: from)
  hive_ids = tags.map(tag => hive_id(member, tag)).sorted()
  member.send(Server.loading.depart(Seen.of(Manifest { truck_id: truck, destination, hive_ids })))
}
