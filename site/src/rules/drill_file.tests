import ./fixtures { hatay, largest }
import ./sketches { Sketch }

test "a drill's file reads back as the same drill" (sketch: Sketch) {
  expect read(write(sketch.drill())) == sketch.drill()
}

test "the largest drill reads back, even after an editor has marked its file" {
  expect read("\u{feff}" + write(largest())) == largest()
}

test "a file that was downloaded today will go on opening" {
  text = """
    \{"title":"Hatay","briefing":"","beans":0,
    "sites":[\{"name":"Liman","people":200,"drive":40},\{"name":"Çarşı","people":100,"drive":10},
    \{"name":"Köprü","people":0,"drive":20}],
    "stores":[["water",150],["gas",10],["oil",10],["lentils",20]],
    "deliveries":[\{"supply":"water","amount":100,"at":600},\{"supply":"water","amount":200,"at":660},
    \{"supply":"canned_beans","amount":20,"at":1165}],
    "events":[\{"at":390,"event":\{"headcount":[2,100]},"message":""},
    \{"at":540,"event":\{"delay":[0,720]},"message":""},\{"at":630,"event":\{"cancel":1},"message":""}]}
    """
  expect read(text) == hatay()
}

fn refusal(bytes: [u8]) -> Text {
  _ = read(bytes) catch bad { return bad.why }
  "opened"
}

test "a bad file is refused with a reason" {
  file = write(hatay())
  expect refusal("") == "It's empty."
  expect refusal([0x89, 'P', 'N', 'G']) == "It isn't text, so it isn't a drill."
  expect refusal(file[..100]) == "It isn't a drill, or it has been damaged."
  expect refusal(`{}`) == `It can't be read as a drill: "title": is needed.`
  expect refusal(`{"name": "Hatay"}`)
    .starts_with(`It can't be read as a drill: "name": isn't known`)
  expect refusal(file.replace(`"drive": 40`, `"drive": 12`))
    == "Site 1: the drive must be 5 to 180 minutes, in steps of five."
  expect refusal(file.replace(`"drive": 40`, `"drive": 40.5`)).contains("sites[0].drive")
}
