// A tent site: its people, and the food that's there or on the way.
import ./clock { Minute, Sitting, tick }
import ./food { Food, Holding }
import ./sharing { Need }

pub const max_sites = 5

// A site's place in its drill's list.
pub type SiteId = Int where 0 <= it < max_sites

// A site as the day begins. `drive` is from the kitchen, in minutes.
pub data Site { name: Text, people: Int, drive: Int }

// Food that has been sent to a site.
pub data Load { food: Food, sent_at: Minute, arrives_at: Minute }

// Whether it will be there, and still good, at some time while the sitting is open.
pub fn Load.is_in_time(self, sitting: Sitting, holding: Holding) -> Bool {
  claim result == can_be_eaten(@food.ready_at, @arrives_at, sitting, holding)

  served_at = max(@arrives_at, sitting.opens)
  prove is_servable(@food.ready_at, @arrives_at, served_at, holding)
    == (served_at - @food.ready_at <= holding)
  served_at < sitting.closes and @food.is_good(served_at, holding)
}

// There's a minute of the sitting at which the food has arrived, and is within its holding time.
pub spec fn can_be_eaten(ready_at: Int, arrives_at: Int, sitting: Sitting, holding: Int) -> Bool {
  any minute in sitting.opens..sitting.closes { is_servable(ready_at, arrives_at, minute, holding) }
}

spec fn is_servable(ready_at: Int, arrives_at: Int, now: Int, holding: Int) -> Bool {
  arrives_at <= now and now - ready_at <= holding
}

// `fed` counts the people here who have eaten at the current sitting, and `fed_and_gone` those who
// ate at it and have left.
pub data Camp {
  site: SiteId,
  headcount: Size,
  travel: Size,
  fed: Size = 0,
  fed_and_gone: Size = 0,
  loads: List<Load> = [],
}

// How many meals have been served here at the current sitting.
pub fn Camp.served(self) -> Int { @fed + @fed_and_gone }

pub fn Camp.waiting(self) -> Size { max(@headcount - @fed, 0) }

pub fn Camp.unserved(self) -> Int { @loads.sum(load => load.food.portions) }

// How many of the portions at a site, or on their way there, came off the burner at this minute.
pub spec fn cooked_at(camp: Camp, minute: Int) -> Int {
  camp.loads.sum(load => if load.food.ready_at == minute { load.food.portions } else { 0 })
}

// How many people here have eaten at the current sitting, or have a portion coming.
pub fn Camp.need(self, sitting: Sitting, holding: Holding) -> Need {
  claim result.headcount == @headcount and result.has == provided_for(self, sitting, holding)

  coming =
    @loads.sum(load => if load.is_in_time(sitting, holding) { load.food.portions } else { 0 })
  Need { headcount: @headcount, has: min(@fed + coming, @headcount) }
}

// A portion counts toward a site's share only if it has been eaten at this sitting, or can be.
pub spec fn provided_for(camp: Camp, sitting: Sitting, holding: Int) -> Int {
  min(camp.fed + camp.loads.sum(load => edible(load, sitting, holding)), camp.headcount)
}

spec fn edible(load: Load, sitting: Sitting, holding: Int) -> Int {
  if can_be_eaten(load.food.ready_at, load.arrives_at, sitting, holding) {
    load.food.portions
  } else {
    0
  }
}

// The load that would leave for here at `time`.
pub fn Camp.load_of(self, food: Food, time: Minute) -> Load {
  Load { food, sent_at: time, arrives_at: time + @travel }
}

// Serves those who are waiting, oldest food first, and returns how many ate.
pub fn Camp.serve(edit self, now: Minute, holding: Holding) -> Int {
  // Everyone who can be fed is, and each of them takes one portion.
  claim result == min(old @waiting(), (old @loads).sum(load => servable(load, now, holding)))
  claim @fed == old @fed + result and @fed_and_gone == old @fed_and_gone
  claim @loads.sum(load => load.food.portions)
    == (old @loads).sum(load => load.food.portions) - result

  // Nothing is taken from food that's past its time, or still on the road.
  claim @loads.size == (old @loads).size
  claim every i, load in old @loads {
    @loads[i].food.ready_at == load.food.ready_at
      and (servable(load, now, holding) > 0 or @loads[i] == load)
  }

  // Serving changes no times, and adds no food.
  claim @headcount == old @headcount and @travel == old @travel
  claim every i, load in old @loads { @loads[i].arrives_at == load.arrives_at }
  claim every minute: Minute { cooked_at(self, minute) <= cooked_at(old self, minute) }

  var served = 0
  for i in 0..@loads.size {
    if @loads[i].arrives_at > now or not @loads[i].food.is_good(now, holding) { continue }
    portions = min(@loads[i].food.portions, @waiting())
    @loads[i].food.portions -= portions
    @fed += portions
    served += portions
  }

  served
}

pub spec fn servable(load: Load, now: Int, holding: Int) -> Int {
  if is_servable(load.food.ready_at, load.arrives_at, now, holding) {
    load.food.portions
  } else {
    0
  }
}

pub fn Camp.end_sitting(edit self) {
  @fed = 0
  @fed_and_gone = 0
}

// Serves the rest of a sitting, as if nothing more were sent. Sending more would leave the same
// food over, since a site is never sent more than its people can eat.
pub fn Camp.serve_out(edit self, sitting: Sitting, now: Minute, holding: Holding) {
  for time in max(now + tick, sitting.opens)..sitting.closes by tick { _ = @serve(time, holding) }
}

// Loads are kept oldest first, which is the order they're served in.
pub fn Camp.receive(edit self, take load: Load) {
  place = @loads.find_where(other => other.food.ready_at > load.food.ready_at) else @loads.size
  @loads.insert(place, load)
}

// Throws out the food that's past its time, and returns how many portions that was.
pub fn Camp.clear_out(edit self, now: Minute, holding: Holding) -> Int {
  claim every load in @loads { now - load.food.ready_at <= holding }
  claim every minute: Minute {
    if now - minute <= holding { cooked_at(self, minute) == cooked_at(old self, minute) }
  }

  before = @unserved()
  @loads.retain(load => load.food.portions > 0 and load.food.is_good(now, holding))
  before - @unserved()
}

// People who haven't eaten are counted as the first to leave.
pub fn Camp.change_headcount(edit self, change: Int) {
  @headcount = max(@headcount + change, 0)
  @fed_and_gone += max(@fed - @headcount, 0)
  @fed = min(@fed, @headcount)
}

// A road that gets slower also holds up the vans that are on it.
pub fn Camp.change_road(edit self, travel: Size, now: Minute) {
  claim is_rerouted(old self, self, travel, now)

  delay = max(travel - @travel, 0)
  @travel = travel
  for edit load in @loads {
    if load.arrives_at > now { load.arrives_at += delay }
  }
}

// Each van that's still on the road is later by the time that was added, with the same food.
pub spec fn is_rerouted(before: Camp, after: Camp, travel: Int, now: Int) -> Bool {
  after.travel == travel
    and after.loads.size == before.loads.size
    and every i, load in before.loads {
      held_up = if load.arrives_at > now { max(travel - before.travel, 0) } else { 0 }
      after.loads[i].food == load.food and after.loads[i].arrives_at == load.arrives_at + held_up
    }
}
