// A drill as it's being played: the kitchen, with a record of what was heard and what was cooked.
import ./camp { Site }
import ./cauldron { BatchSize, CauldronId }
import ./clock { Minute, at, day_ends, day_starts }
import ./delivery { Delivery }
import ./food { Holding }
import ./kitchen { Kitchen }
import ./radio { Report }
import ./recipes { Recipe }
import ./scenarios { Scenario }
import ./script { Cue, per_unit }

// Something that the coordinator does.
pub type Move =
  | start(CauldronId, Recipe, BatchSize)
  | light(CauldronId)
  | send(CauldronId)
  | throw_out(CauldronId)
  | hold(Holding)
  | pour(from: CauldronId, into: CauldronId)

// A time that a cauldron spends soaking or cooking.
pub data Spell { cauldron: CauldronId, recipe: Recipe, is_soak: Bool, from: Minute, to: Minute }

// The deliveries are those still awaited. The cues are private, so nothing else can see one coming.
pub type Playthrough {
  pub readonly sites: List<Site>,
  pub readonly kitchen: Kitchen,
  pub readonly deliveries: List<Delivery>,
  pub readonly reports: List<Report> = [],
  pub readonly spells: List<Spell> = [],
  cues: List<Cue>,
}

// A kitchen that goes on from where it is, with no deliveries or news to come.
pub fn Playthrough.quiet(sites: [Site], take kitchen: Kitchen) -> Playthrough {
  Playthrough { sites, kitchen, deliveries: [], cues: [] }
}

pub fn Playthrough.new(scenario: Scenario, holding: Holding) -> Playthrough {
  drill = scenario.drill()
  kitchen = Kitchen(at(1, 0), holding, drill.stock(), drill.sites)
  var playthrough = Playthrough.quiet(drill.sites, kitchen)
  playthrough.cues = drill.events
  playthrough.deliveries = List.filled_by(drill.deliveries.size, id => {
    order = drill.deliveries[id]
    Delivery {
      id,
      supply: order.supply,
      amount: order.amount * per_unit,
      promised: order.at,
      due: order.at,
    }
  })

  // The night shift has put beans to soak for lunch.
  if drill.beans > 0 {
    playthrough.play(:start(5, :beans, drill.beans)) catch _ {
      panic("a Drill's stores cover these")
    }
  }

  playthrough.advance_to(day_starts)
  playthrough
}

pub fn Playthrough.is_over(self) -> Bool { @kitchen.now >= day_ends }

pub fn Playthrough.play(edit self, move: Move) {
  match move {
    :start(id, recipe, portions) => @kitchen.start(id, recipe, portions)
    :light(id) => @kitchen.light(id)
    :send(id) => @kitchen.send(id)
    :pour(from, into) => @kitchen.pour(from, into)
    :throw_out(id) => {
      @kitchen.throw_out(id)
      @end_spell(id)
    }
    :hold(holding) => {
      wasted = @kitchen.wasted
      @kitchen.set_holding(holding)
      @report_waste_since(wasted)
    }
  }

  if move is :start(id, _, _) | :light(id) { @record_spell(id) }
}

fn Playthrough.record_spell(edit self, cauldron: CauldronId) {
  from = @kitchen.now
  @spells.push(match @kitchen.cauldrons[cauldron] {
    :soaking(_, until) => Spell { cauldron, recipe: :beans, is_soak: true, from, to: until }
    :filled(food) => Spell {
      cauldron,
      recipe: food.recipe,
      is_soak: false,
      from,
      to: food.ready_at,
    }
    :empty => panic("a batch has just been started or lit here")
  })
}

// Throwing out beans cuts their soak short.
fn Playthrough.end_spell(edit self, cauldron: CauldronId) {
  for edit spell in @spells {
    if spell.cauldron == cauldron { spell.to = min(spell.to, @kitchen.now) }
  }
}

pub fn Playthrough.advance_to(edit self, time: Minute) {
  while @kitchen.now < min(time, day_ends) { @advance() }
}

fn Playthrough.advance(edit self) {
  wasted = @kitchen.wasted
  @kitchen.advance()
  @report_waste_since(wasted)

  now = @kitchen.now
  for cue in @cues.filter(it => it.at == now) { @follow(cue) }
  for delivery in @deliveries.filter(it => it.due <= now) {
    @kitchen.deliver(delivery.supply, delivery.amount)
    @reports.push(radio.delivered(now, delivery))
  }

  @deliveries.retain(it => it.due > now)
  @reports.append(radio.from_kitchen(@kitchen))
}

fn Playthrough.follow(edit self, cue: Cue) {
  @reports.push(radio.announce(cue, @sites, @deliveries, @kitchen))
  match cue.event {
    :headcount(site, change) => @kitchen.change_headcount(site, change)
    :road(site, travel) => @kitchen.change_road(site, travel)
    :loss(supply, amount) => @kitchen.lose(supply, amount * per_unit)
    :delay(id, until) => for edit delivery in @deliveries {
      if delivery.id == id { delivery.due = until }
    }
    :cancel(id) => @deliveries.retain(it => it.id != id)
  }
}

fn Playthrough.report_waste_since(edit self, wasted: Int) {
  if @kitchen.wasted > wasted {
    @reports.push(radio.spoiled(@kitchen.now, @kitchen.wasted - wasted))
  }
}
