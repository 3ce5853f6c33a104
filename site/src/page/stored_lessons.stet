// The saved lessons in the browser's storage, which all of its tabs share. Each has a key of its
// own, so that no tab's save can lose another's.
import storage
import extra/text_order
import ../lesson { Lesson }
import ../packing

const prefix = "lesson/"

// They're in alphabetical order.
pub var all = read_all()

live other_tabs = storage.watch(prefix, on.outside_change: catch_up())

fn catch_up() { @all = read_all() }

// ## Reading

fn key_for(name: Str) -> Text { prefix + lesson.key_of(name) }

fn keys() -> List<Text> { Storage.keys(:local).filter(key => key.starts_with(prefix)) }

// There's none unless it could have been saved there. Its layout is tried when it's picked.
fn lesson_under(key: Str) -> Lesson? {
  found = try packing.unpack<Lesson>(try Storage.get(:local, key))
  name = found.heading.name
  if key == key_for(name) and lesson.reservation_of(name) is none { found } else { none }
}

fn read_all() -> List<Lesson> {
  var found = keys().filter_map(key => lesson_under(key))
  text_order.sort_by(edit found, it => it.heading.name)
  found
}

pub fn named(name: Str) -> Lesson? { lesson_under(key_for(name)) }

pub fn is_any_damaged() -> Bool { keys().any(key => lesson_under(key) is none) }

// ## Changes
// Both of these return false, and leave any lesson of that name, if the browser refuses.

pub fn store(saved: Lesson) -> Bool {
  is_stored = Storage.set(:local, key_for(saved.heading.name), packing.pack(saved))
  if is_stored { catch_up() }
  is_stored
}

pub fn remove(name: Str) -> Bool {
  is_gone = Storage.set(:local, key_for(name), none)
  catch_up()
  is_gone
}
