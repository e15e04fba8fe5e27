// The drills that have been written in this browser, or opened from files.
import browser
import storage
import uuid
import ./rules/drill_file { BadFile }
import ./rules/vetting { Day }

// The largest drill's file is far smaller. This only saves reading in a film that's picked by
// mistake.
const max_file_bytes = 1_000_000

pub data Saved { key id: Text, day: Day }

// Each drill has a record of its own, so that a bad one, or another tab's save, can't cost the
// rest.
live shelf = storage.records<Day>("drills")

// Ids begin with the time, so this lists the oldest first.
pub live drills = @shelf.all.map((id, day) => Saved { id, day }).sorted_by(it => it.id[..])
pub live unreadable = @shelf.unreadable

pub fn new_id() -> Text { "{uuid.v7(Clock.now(), Random.bytes(16))}" }

pub fn save(id: Str, day: Day) { @shelf.set(id, day) }

pub fn delete(id: Str) { @shelf.remove(id) }

pub fn download(day: Day) {
  Files.download(File([drill_file.write(day)], "{day.title}.json"))
}

// Adds a file's drill, or fails with BadFile.
pub fn open(file: File) -> Day {
  if Files.size(file) > max_file_bytes { fail BadFile { why: "It's too large to be a drill." } }
  bytes = await Files.read_bytes(file) else fail BadFile { why: "It couldn't be read." }
  day = drill_file.read(bytes)
  save(new_id(), day)
  day
}
