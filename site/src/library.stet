// The drills that have been written in this browser, or opened from files.
import browser
import storage
import uuid
import ./rules/drill_file { BadFile }
import ./rules/vetting { Drill }

// The largest drill's file is far smaller. This only saves reading in a film that's picked by
// mistake.
const max_file_bytes = 1_000_000

pub data Saved { key id: Text, drill: Drill }

// Each drill has a record of its own, so that a bad one, or another tab's save, can't cost the
// rest.
live shelf = storage.records<Drill>("drills")

// Ids begin with the time, so this lists the oldest first.
pub live drills = @shelf.all.map((id, drill) => Saved { id, drill }).sorted_by(it => it.id[..])
pub live unreadable = @shelf.unreadable

pub fn new_id() -> Text { "{uuid.v7(Clock.now(), Random.bytes(16))}" }

pub fn save(id: Str, drill: Drill) { @shelf.set(id, drill) }

pub fn delete(id: Str) { @shelf.remove(id) }

pub fn download(drill: Drill) {
  Files.download(File([drill_file.write(drill)], "{drill.title}.json"))
}

// Adds a file's drill, or fails with BadFile.
pub fn open(file: File) -> Drill {
  if Files.size(file) > max_file_bytes { fail BadFile { why: "It's too large to be a drill." } }
  bytes = await Files.read_bytes(file) else fail BadFile { why: "It couldn't be read." }
  drill = drill_file.read(bytes)
  save(new_id(), drill)
  drill
}
