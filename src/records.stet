// The rows that the server saves. A form shows the message that follows each `where`.
import unicode
import server/store

pub type UserName = Text
  where not it.is_blank() and it.char_count() <= 100, "Enter a name of up to 100 characters."

// ## Hives

pub type Tag = Text
  where not it.is_blank() and it.char_count() <= 20, "Enter a tag of up to 20 characters."

pub type YardName = Text
  where not it.is_blank() and it.char_count() <= 60, "Name the yard in up to 60 characters."

// A retired hive has died out or been sold. It stays in the record, since its frames may live on.
pub data Hive { tag: Tag, yard: YardName, is_retired: Bool = false }

pub data HiveIndexes { tag: store.Index<Text>, yard: store.Index<Text> }

pub HiveIndexes is store.Indexes<Text, Hive> {
  fn add_keys(edit self, _id: Text, hive: Hive) {
    @tag.add_unique(unicode.name_key(hive.tag))
    @yard.add(unicode.name_key(hive.yard))
  }
}
