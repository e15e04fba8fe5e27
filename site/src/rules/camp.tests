fn soup(portions: Size, ready_at: Minute, arrives_at: Minute) -> Load {
  Load { food: Food { recipe: :lentil, portions, ready_at }, sent_at: ready_at, arrives_at }
}

test "food is served up to the last minute of its holding time, and no later" {
  var camp = Camp(:school, 100)
  camp.receive(soup(70, 400, 415))
  expect camp.serve(414, 60) == 0
  expect camp.serve(461, 60) == 0
  expect camp.serve(460, 60) == 70
  expect camp.waiting() == 30
}

test "the oldest food is served first, whenever it was sent" {
  var camp = Camp(:school, 100)
  camp.receive(soup(80, 420, 435))
  camp.receive(soup(80, 400, 440))
  expect camp.serve(450, 60) == 100
  expect camp.clear_out(480, 60) == 0
  expect camp.clear_out(481, 60) == 60
}

test "people who come after others have eaten and left are still owed a meal" {
  var camp = Camp { ..Camp(:school, 100), fed: 100 }
  camp.change_headcount(-30)
  camp.change_headcount(20)
  expect camp.waiting() == 20
  camp.change_headcount(-500)
  expect camp.headcount == 0
}

test "a blocked road delays only the vans that haven't arrived" {
  var camp = Camp { ..Camp(:school, 100), loads: [soup(1, 400, 415), soup(1, 410, 425)] }
  camp.change_road(45, 415)
  expect camp.loads.map(load => load.arrives_at) == [415, 455]
}
