// The rows that the server saves. A form shows the message that follows each `where`.
import time { Date }
import unicode
import server/store
import ../share/findings { Finding }
import ../share/names

pub type UserName = Text
  where not it.is_blank() and it.char_count() <= 100, "Enter a name of up to 100 characters."

pub type Note = Text where it.char_count() <= 500, "Keep the note to 500 characters."

pub type Reason = Text
  where not it.is_blank() and it.char_count() <= 200, "Say why, in up to 200 characters."

// Who made an entry, by their account's id, and when.
pub data Signature { by: Text, at: Moment }

// An entry that has been struck out no longer counts, but can still be read.
pub data Strike { reason: Reason, signed: Signature }

// ## Hives

pub type Tag = Text
  where not it.is_blank() and it.char_count() <= 20, "Enter a tag of up to 20 characters."

pub type YardName = Text
  where not it.is_blank() and it.char_count() <= 60, "Name the yard in up to 60 characters."

// A retired hive has died out or been sold. It stays in the record, since its frames may live on.
pub data Hive { tag: Tag, yard: YardName, is_retired: Bool = false }

// `look` finds the tags that read the same. It can't be unique, since an old record may have twins.
pub data HiveIndexes { tag: store.Index<Text>, look: store.Index<Text>, yard: store.Index<Text> }

pub HiveIndexes is store.Indexes<Text, Hive> {
  fn add_keys(edit self, _id: Text, hive: Hive) {
    @tag.add_unique(unicode.name_key(hive.tag))
    @look.add(names.key(hive.tag))
    @yard.add(names.key(hive.yard))
  }
}

// ## Moves

pub type FrameCount = Int where 1 <= it <= 99, "Enter from 1 to 99 frames."

// `day` is when the frames were moved, which may be long before the move was recorded. A correction
// strikes a move out, and `replaced_by` is then the id of its new version.
pub data Move {
  from: Text,
  to: Text,
  frames: FrameCount,
  day: Date,
  note: Note = "",
  signed: Signature,
  strike: Strike? = none,
  replaced_by: Text? = none,
} where from != to

pub data MoveIndexes { from: store.Index<Text>, to: store.Index<Text>, day: store.Index<Date> }

pub MoveIndexes is store.Indexes<Text, Move> {
  fn add_keys(edit self, _id: Text, move: Move) {
    @from.add(move.from)
    @to.add(move.to)
    @day.add(move.day)
  }
}

// ## Inspections

// How many frames are covered in bees, which tells a strong hive from a weak one.
pub type Strength = Int where 0 <= it <= 99, "Enter from 0 to 99 frames."

pub data Inspection {
  hive: Text,
  day: Date,
  finding: Finding,
  strength: Strength?,
  signed: Signature,
  strike: Strike? = none,
}

pub data InspectionNote { text: Note }

pub data InspectionIndexes { hive: store.Index<Text> }

pub InspectionIndexes is store.Indexes<Text, Inspection> {
  fn add_keys(edit self, _id: Text, inspection: Inspection) { @hive.add(inspection.hive) }
}

// ## Suspicions

// The beekeeper distrusts whatever has been in `hive` since a day. Striking it out withdraws it.
pub data Suspicion {
  hive: Text,
  since: Date,
  reason: Reason,
  signed: Signature,
  strike: Strike? = none,
}

// Names one reason for holding a hive, as `(suspicion_id, cause)`. The cause is the id of the move
// that brought the frames, or the suspicion's again for the suspect itself. It's saved and sent as
// a pair, so take it apart by those names.
pub type ClearingKey = (Text, Text)

// The beekeeper's answer to one reason for holding a hive. That reason doesn't follow the frames
// that leave the hive after `day`.
pub data Clearance { hive: Text, day: Date, reason: Reason, signed: Signature }

// ## Destructions

// The hive was destroyed with its combs on `day`. That clears none of the frames that had left it.
pub data Destruction {
  hive: Text,
  day: Date,
  reason: Reason,
  signed: Signature,
  strike: Strike? = none,
}

// `standing` finds the one destruction of a hive that isn't struck out.
pub data DestructionIndexes { hive: store.Index<Text>, standing: store.Index<Text> }

pub DestructionIndexes is store.Indexes<Text, Destruction> {
  fn add_keys(edit self, _id: Text, destruction: Destruction) {
    @hive.add(destruction.hive)
    if destruction.strike is none { @standing.add_unique(destruction.hive) }
  }
}

// ## Trucks

pub type TruckName = Text
  where not it.is_blank() and it.char_count() <= 40, "Name the truck in up to 40 characters."

pub type Room = Int where 1 <= it <= 1_000, "Enter from 1 to 1,000 hives."

pub data Plan { name: TruckName, destination: YardName, day: Date, room: Room }

// A hive on a truck, and the yard that it was loaded from.
pub data Cargo { hive: Text, yard: Text, signed: Signature }

// One trip of a truck.
pub data Truck { plan: Plan, cargo: List<Cargo> = [], departure: Signature? = none }
  where cargo.size <= plan.room

pub fn Truck.carries(self, hive_id: Str) -> Bool {
  // Loading and the rule that judges it both call this, so only this claim would notice a slip.
  claim result == (any cargo in @cargo { cargo.hive == hive_id })

  @cargo.any(it => it.hive == hive_id)
}

// `aboard` finds the one waiting truck that a hive is on, and `carried` those that have taken it.
pub data TruckIndexes { aboard: store.Index<Text>, carried: store.Index<Text> }

pub TruckIndexes is store.Indexes<Text, Truck> {
  fn add_keys(edit self, _id: Text, truck: Truck) {
    claim every hive: Text {
      @aboard.has(hive)
        == ((old @aboard).has(hive)
          or (truck.departure is none and any cargo in truck.cargo { cargo.hive == hive }))
    }

    for cargo in truck.cargo {
      if truck.departure is none {
        @aboard.add_unique(cargo.hive)
      } else {
        @carried.add(cargo.hive)
      }
    }
  }
}
