// A drill as a file, to pass from one browser to another.
import json
import unicode
import ./script { Script }
import ./vetting { Drill, approve }

pub data BadFile { why: Text }

pub fn write(drill: Drill) -> Text { json.pretty(json.encode<Script>(drill)) }

pub fn read(bytes: [u8]) -> Drill {
  // Some editors put a byte-order mark first.
  text = (bytes.strip_prefix("\u{feff}") else bytes).utf8()
    else fail BadFile { why: "It isn't text, so it isn't a drill." }
  if unicode.trim(text).is_empty() { fail BadFile { why: "It's empty." } }
  script = json.decode_saved<Script>(text) catch error {
    if error.cause == :not_json {
      fail BadFile { why: "It isn't a drill, or it has been damaged." }
    }

    fail BadFile { why: "It can't be read as a drill: {error.public_message()}." }
  }

  approve(script) catch fault { fail BadFile { why: fault.text() } }
}
