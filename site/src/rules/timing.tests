import ./fixtures { hatay }
import ./food { Holding }
import ./playing { advised_day, missed }
import ./recipes { Supply }
import ./script { Script }

// Liman has 200 people and Çarşı 100, with plenty in the stores.
fn hatay_with_liman(drive: Int) -> Script {
  var script = Script { ..hatay(), stores: Map.of(Supply.all, it => (it, 1000)), events: [] }
  script.sites[0].drive = drive
  script
}

test "a site is cooked for in time however long its drive, if the food will keep that far" {
  drive = each(145, 150, 180)
  holding: Holding = each(180, 240)

  // At breakfast, even the quickest dish would get to the farthest at 09:25.
  breakfast = if drive == 180 { 200 } else { 0 }
  expect missed(advised_day(:written(hatay_with_liman(drive)), holding)) == [breakfast, 0, 0]
}

test "a distant site with nobody at it changes no proposal" {
  var near = hatay_with_liman(40)
  var far = copy near
  far.sites[2].drive = 180
  expect advised_day(:written(far), 240).spells == advised_day(:written(near), 240).spells
}
