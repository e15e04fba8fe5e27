fn camp_of(headcount: Size) -> Camp { Camp { site: 0, headcount, travel: 15 } }

fn soup(portions: Size, ready_at: Minute, arrives_at: Minute) -> Load {
  Load { food: Food { recipe: :lentil, portions, ready_at }, sent_at: ready_at, arrives_at }
}

test "food is served up to the last minute of its holding time, and no later" {
  var camp = camp_of(100)
  camp.receive(soup(70, 400, 415))
  expect camp.serve(414, 60) == 0
  expect camp.serve(461, 60) == 0
  expect camp.serve(460, 60) == 70
  expect camp.waiting() == 30
}

test "the oldest food is served first, whenever it was sent" {
  var camp = camp_of(100)
  camp.receive(soup(80, 420, 435))
  camp.receive(soup(80, 400, 440))
  expect camp.serve(450, 60) == 100
  expect camp.clear_out(480, 60) == 0
  expect camp.clear_out(481, 60) == 60
}

test "people who come after others have eaten and left are still owed a meal" {
  var camp = Camp { ..camp_of(100), fed: 100 }
  camp.change_headcount(-30)
  camp.change_headcount(20)
  expect camp.waiting() == 20
  camp.change_headcount(-500)
  expect camp.headcount == 0
}

test "a blocked road delays only the vans that haven't arrived" {
  var camp = Camp { ..camp_of(100), loads: [soup(1, 400, 415), soup(1, 410, 425)] }
  camp.change_road(45, 415)
  expect camp.loads.map(load => load.arrives_at) == [415, 455]
}

// Breakfast is served from minute 450 until just before 540.
fn has_for_breakfast(loads: List<Load>, holding: Holding, fed: Size = 0) -> Int {
  Camp { ..camp_of(100), fed, loads }.need(:breakfast, holding).has
}

test "food that will spoil on the road isn't counted as a site's share" {
  expect has_for_breakfast([soup(30, 410, 470)], 60) == 30
  expect has_for_breakfast([soup(30, 410, 475)], 60) == 0
  expect has_for_breakfast([soup(30, 410, 475)], 90) == 30
}

test "food that will spoil before the sitting opens isn't counted" {
  expect has_for_breakfast([soup(30, 390, 405)], 60) == 30
  expect has_for_breakfast([soup(30, 385, 405)], 60) == 0
}

test "food that arrives just as the sitting closes isn't counted" {
  expect has_for_breakfast([soup(30, 500, 535)], 60) == 30
  expect has_for_breakfast([soup(30, 500, 540)], 60) == 0
}

test "a site has what it has eaten plus what's coming, up to its headcount" {
  expect has_for_breakfast([], 60, fed: 40) == 40
  expect has_for_breakfast([soup(30, 450, 465), soup(5, 455, 470)], 60, fed: 40) == 75
  expect has_for_breakfast([soup(70, 450, 465)], 60, fed: 40) == 100
}
