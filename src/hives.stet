// Listing, adding and editing hives.
import calls { Edit }
import fields
import json { Json }
import time { Date }
import server/backend { Staff, Tx, User }
import ../share/findings { Finding }
import ../share/names
import ../share/tags
import ./access
import ./destructions
import ./inspections
import ./records { Hive, Tag, YardName }
import ./shown_rule { is_name_of, is_true_tile }
import ./state { State }
import ./trace

pub type BatchSize = Int where 1 <= it <= 500, "Add from 1 to 500 hives at a time."

// Enough of a hive to name it and link to it.
pub data HiveName { key id: Text, tag: Text }

pub HiveName is fields.Fields

pub fn name_of(db: State, id: Str) -> HiveName {
  HiveName { id, tag: db.hives.get(id)?.tag else panic("a hive is never removed") }
}

// Gives these hives in the order of their tags.
pub fn names_of(db: State, ids: [Text]) -> List<HiveName> {
  claim if succeeds {
    (every name in result { is_name_of(db, name, name.id) }) and every id: Text {
      ids.has(id) == any name in result { name.id == id }
    }
  }

  ids.sorted().map(id => name_of(db, id)).sorted_by(hive => tags.sort_key(hive.tag))
}

pub type Status = held | free | loaded | retired | destroyed

// A hold comes first, since even a retired hive's boxes and combs mustn't travel.
table status_of(is_held: Bool, is_destroyed: Bool, is_aboard: Bool, is_retired: Bool) -> Status {
  true | _    | _    | _    => :held
  _    | true | _    | _    => :destroyed
  _    | _    | true | _    => :loaded
  _    | _    | _    | true => :retired
  _    | _    | _    | _    => :free
}

pub data TruckLink { id: Text, name: Text }

pub data LastInspection { day: Date, finding: Finding, strength: Int? }

// `truck` is the one that it's on, if that hasn't left yet. `has_warning` is for a hive that may
// travel, although its latest inspection found signs of disease.
pub data ListedHive is Json {
  key id: Text,
  tag: Text,
  yard: Text,
  status: Status,
  truck: TruckLink?,
  inspection: LastInspection?,
  has_warning: Bool,
}

pub Status is fields.Fields
pub TruckLink is fields.Fields
pub LastInspection is fields.Fields
pub ListedHive is fields.Fields

fn listed(db: State, id: Str, hive: Hive, held: Set<Text>) -> ListedHive {
  truck = db.trucks
    .all_with_key(it => it.aboard, id)
    .keys()
    .first()
    .map(truck_id => link_to(db, truck_id))
  is_destroyed = destructions.destroyed_on(db.ledger, id) is not none
  status = status_of(held.has(id), is_destroyed, truck is not none, hive.is_retired)
  inspection = inspections.latest(db, id)
    .map(it => LastInspection { day: it.day, finding: it.finding, strength: it.strength })
  has_warning =
    inspection?.finding == :sick and not (held.has(id) or is_destroyed or hive.is_retired)
  ListedHive { id, tag: hive.tag, yard: hive.yard, status, truck, inspection, has_warning }
}

// This reads the name in place, since `get` would copy the whole cargo for each hive in it.
fn link_to(db: State, truck_id: Str) -> TruckLink {
  name = db.trucks.read(truck_id, truck => Text(truck.plan.name))
    else panic("the index has just listed it")
  TruckLink { id: truck_id, name }
}

export query list(_: User, db: State) -> List<ListedHive> {
  claim succeeds and every hive in result { is_true_tile(db, hive) }
  claim succeeds and result.size == db.hives.size()
  claim succeeds and every id: Text {
    if db.hives.row(id) is not none {
      any hive in result { hive.id == id }
    }
  }

  held = trace.held_hives(db.ledger)
  all_hives = db.hives.all().to_list().map(((id, hive)) => listed(db, id, hive, held))
  all_hives.sorted_by(hive => tags.sort_key(hive.tag))
}

pub data Details { tag: Tag, yard: YardName, is_retired: Bool }
pub data ShownHive { listed: ListedHive, details: Details }

fn Details.new(hive: Hive) -> Details {
  Details { tag: hive.tag, yard: hive.yard, is_retired: hive.is_retired }
}

export query one(_: User, db: State, id: Text) -> ShownHive {
  claim if succeeds { result.listed.id == id and is_true_tile(db, result.listed) }

  hive = access.hive(db, id)
  ShownHive { listed: listed(db, id, hive, trace.held_hives(db.ledger)), details: Details(hive) }
}

export query yards(_: User, db: State) -> List<Text> {
  Set.of(db.hives.all().map(row => Text(row.value().yard))).into_list().sorted()
}

// Adds `count` hives, whose tags count up from the first.
export mutation add(
  _: User,
  edit db: State,
  edit tx: Tx,
  first_tag: Tag,
  count: BatchSize,
  yard: YardName,
) {
  series = tags.series(names.tidy(first_tag), count)
    else fail calls.invalid("To add several, end the tag with a number.", field: "first_tag")
  known_yard = yard_named(db, yard)
  for typed in series {
    id = tx.new_id()
    tag = unused_tag(db, typed, id)
    db.hives.insert(id, Hive { tag, yard: known_yard })
  }
}

export mutation update(_: Staff, edit db: State, id: Text, change: Edit<Details>) -> Details {
  // A hive that's retired, or given a new tag or yard, stays held.
  claim identical(db.ledger, old db.ledger)

  Details { tag, yard, is_retired } = change.over(Details(access.hive(db, id)))
  if is_retired and db.trucks.find(it => it.aboard, id) is some((_, truck)) {
    fail calls.invalid("Take it off {truck.plan.name} before you retire it.")
  }

  hive = Hive { tag: unused_tag(db, tag, id), yard: yard_named(db, yard), is_retired }
  db.hives.put(id, hive)
  Details(hive)
}

// Returns the tag as it should be saved, unless another hive has it.
fn unused_tag(db: State, typed: Str, hive_id: Str) -> Tag {
  tag = Tag.of(names.tidy(typed)) else fail calls.invalid("Enter a tag of up to 20 characters.")
  alike = db.hives.all_with_key(it => it.look, names.key(tag)).to_list()
  (_, other) = alike.first_where(((id, _)) => id != hive_id) else return tag

  // A twin in an old record can still be edited, and keeps its tag until it's renamed.
  if db.hives.get(hive_id) is some(hive) and hive.tag == typed { return hive.tag }
  fail calls.invalid("There's already a hive tagged {other.tag}.")
}

pub spec fn is_spelling_of(yard: Str, typed: Str) -> Bool {
  yard == names.tidy(typed) or names.key(yard) == names.key(typed)
}

// Returns the spelling that a yard already has, so that "home" and "Home" are one place. If an old
// record has several, a tidy one wins.
pub fn yard_named(db: State, typed: Str) -> YardName {
  claim if succeeds { is_spelling_of(result, typed) }

  neighbors = db.hives.all_with_key(it => it.yard, names.key(typed)).values()
  if neighbors.first_where(it => it.yard == names.tidy(it.yard)) is some(tidy) { return tidy.yard }
  if neighbors.first() is some(neighbor) { return neighbor.yard }
  YardName.of(names.tidy(typed)) else fail calls.invalid("Give the yard a name.")
}
