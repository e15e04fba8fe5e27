fn unfed(headcounts: [Size]) -> List<Need> {
  headcounts.map(headcount => Need { headcount, has: 0 })
}

expect share(300, unfed([100, 200, 300])) == [50, 100, 150]
expect share(100, unfed([50, 50, 50])) == [34, 33, 33]
expect share(1, unfed([10, 0, 30])) == [0, 0, 1]
expect share(0, unfed([10, 20])) == [0, 0]
expect share(500, unfed([10, 20])) == [10, 20]
expect share(9, unfed([0, 0])) == [0, 0]
expect share(9, []).is_empty()

test "a site that newcomers have left behind catches up first" {
  needs = [Need { headcount: 100, has: 50 }, Need { headcount: 200, has: 50 }]
  expect share(30, needs) == [0, 30]
  expect share(80, needs) == [10, 70]
}

test "however a meal is split among cauldrons, each site ends within a portion of its share" (
  crowds: [u8; 5],
  cauldrons: [u8; 4],
) {
  start = unfed(crowds.map(crowd => Size(crowd)))
  var needs = copy start
  for portions in cauldrons {
    for i, part in share(portions, needs) { needs[i].has += part }
  }

  everyone = crowds.sum(crowd => Int(crowd))
  total = min(cauldrons.sum(portions => Int(portions)), everyone)
  expect needs.map(need => need.has) == share(total, start)
  for need in needs {
    expect (need.has * everyone - total * need.headcount).abs() < max(everyone, 1)
  }
}
