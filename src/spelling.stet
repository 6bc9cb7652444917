// No tree, activity or season is added under another spelling of a name that's on record. Two names
// that count as the same are called twins.
import json { Json }
import unicode
import server/http { Response }
import server/store

// Names have the same key if they differ only in invisible characters, in case, in how an accent is
// encoded, in white space at their ends, or in which white space and how much parts their words.
pub fn key(name: Str) -> Text {
  visible = unicode.split_where(name, unicode.is_default_ignorable).join("")
  unicode.name_key(unicode.words(visible).join(" "))
}

// If this name is new, finds one on record that counts as the same.
pub fn find_twin<Row: Copy + Owned>(records: store.Table<Text, Row>, name: Str) -> Text? {
  claim match result {
    some(other) =>
      records.row(name) is none and records.row(other) is not none and key(other) == key(name)
    none => records.row(name) is not none or every other: Text {
      if records.row(other) is not none { key(other) != key(name) }
    }
  }

  if records.has(name) { return none }
  wanted = key(name)
  matches = records.all().keys().filter(other => key(other) == wanted)

  // An earlier version may have saved twins. The one with the same spacing is the one that's meant.
  matches.min_by(other => unicode.name_key(other) != unicode.name_key(name))
}

data RefusedName is Json { error: Text, message: Text, recorded_as: Text }

pub fn refuse(recorded_as: Str) -> Response {
  message = "that name is on record with another spelling"
  http.json(409, json.encode(RefusedName { error: "other_spelling", message, recorded_as }))
}
