// Reads a damaged save a part at a time, so that a bad part doesn't take the sound ones with it.
import json { Json, RawJson }

// A piece of the save, which may be missing or of the wrong shape.
pub data Remains { text: Text }

pub fn Remains.field(self, name: Str) -> Remains {
  fields = json.try_decode<Map<Text, RawJson>>(@text) else Map()
  Remains { text: if fields.get(name) is some(found) { found.text() } else { "" } }
}

pub fn Remains.items(self) -> List<Remains> {
  (json.try_decode<List<RawJson>>(@text) else []).map(item => Remains { text: item.text() })
}

// A name that T doesn't have is damage, since what's under it would go unread.
pub fn Remains.if_sound<T: Json + Owned>(self) -> T? {
  json.decode_strict<T>(@text) catch _ { return none }
}

pub fn Remains.sound_items<T: Json + Owned>(self) -> List<T> {
  @items().filter_map(item => item.if_sound<T>())
}
