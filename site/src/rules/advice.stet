// The next thing to do with each cauldron, and when.
import ./cauldron { Cauldron, CauldronId, cauldron_count }
import ./clock { Minute, Sitting, tick }
import ./delivery { Delivery }
import ./kitchen { Kitchen }
import ./outlook { Outlook }
import ./planner { Plan, Proposal }
import ./playthrough { Playthrough, Move }
import ./recipes { Supply }
import ./timing { time_to_light }

pub type Job = start(Proposal) | light(Sitting) | send | throw_out

pub data Advice { key cauldron: CauldronId, job: Job, at: Minute }

pub fn Advice.move(self) -> Move {
  // Pouring is left to the coordinator.
  claim result is not :pour(_, _)

  match @job {
    :start(proposal) => :start(@cauldron, proposal.recipe, proposal.portions)
    :light(_) => :light(@cauldron)
    :send => :send(@cauldron)
    :throw_out => :throw_out(@cauldron)
  }
}

// The kitchen may refuse newer food until older food has gone.
spec fn sends_oldest_first(advice: [Advice], cauldrons: [Cauldron; cauldron_count]) -> Bool {
  every j, later in advice {
    every i in 0..j {
      if advice[i].job == :send and later.job == :send {
        ready_at(cauldrons[advice[i].cauldron]) <= ready_at(cauldrons[later.cauldron])
      }
    }
  }
}

spec fn ready_at(cauldron: Cauldron) -> Int {
  if cauldron is :filled(food) { food.ready_at } else { 0 }
}

spec fn takes(job: Job, supply: Supply) -> Int {
  if job is :start(proposal) { proposal.recipe.takes(supply) * proposal.portions } else { 0 }
}

// The soonest comes first.
pub fn advise(playthrough: Playthrough) -> List<Advice> {
  claim sends_oldest_first(result, playthrough.kitchen.cauldrons)

  // These are the proposals that the page shows, so the planner's promises have to reach this far.
  claim every supply: Supply {
    result.sum(it => takes(it.job, supply)) <= playthrough.kitchen.stock.of(supply)
  }

  claim every it in result {
    if it.job is :start(_) { playthrough.kitchen.cauldrons[it.cauldron] == :empty }
  }

  // Soaking beans can be thrown out, but that's never advised.
  claim every it in result {
    if it.job == :throw_out { playthrough.kitchen.cauldrons[it.cauldron] is :filled(_) }
  }

  plan = Plan(playthrough.kitchen, playthrough.deliveries)
  to_start =
    plan.proposals.map(it => Advice { cauldron: it.cauldron, job: :start(it), at: it.start_at })
  under_way = for_cooked_food(playthrough) + for_beans(playthrough.kitchen)
  prove every supply: Supply {
    to_start.sum(it => takes(it.job, supply))
      == plan.proposals.sum(it => it.recipe.takes(supply) * it.portions)
  }

  (under_way + to_start).sorted_by(it => it.at)
}

fn for_beans(kitchen: Kitchen) -> List<Advice> {
  claim every it in result {
    it.job is :light(_) and kitchen.cauldrons[it.cauldron] is :soaking(_, until) and until <= it.at
  }

  purposes = Outlook(kitchen).purposes
  var all = List<Advice>()
  for cauldron in 0..cauldron_count {
    if kitchen.cauldrons[cauldron] is :soaking(_, until) and purposes[cauldron] is some(sitting) {
      at = time_to_light(kitchen, :beans, sitting, until)
      all.push(Advice { cauldron, job: :light(sitting), at })
    }
  }

  all
}

// The oldest food goes first, and a cauldron is due only if those before it leave someone hungry.
fn for_cooked_food(playthrough: Playthrough) -> List<Advice> {
  claim sends_oldest_first(result, playthrough.kitchen.cauldrons)
  claim every it in result {
    it.at == playthrough.kitchen.now and it.job is :send | :throw_out
  }

  claim every it in result { playthrough.kitchen.cauldrons[it.cauldron] is :filled(_) }

  at = playthrough.kitchen.now
  var ready = List<(Minute, CauldronId)>()
  for cauldron in 0..cauldron_count {
    invariant every it in ready { playthrough.kitchen.cauldrons[it.1] is :filled(_) }
    invariant every it in ready { it.0 == ready_at(playthrough.kitchen.cauldrons[it.1]) }

    food = playthrough.kitchen.cauldrons[cauldron].ready_food(at) else continue
    ready.push((food.ready_at, cauldron))
  }

  var trial = copy playthrough.kitchen, all = List<Advice>(), leftovers = List<CauldronId>()
  queue = ready.sorted()
  for i, (_, cauldron) in queue {
    invariant every it in leftovers { playthrough.kitchen.cauldrons[it] is :filled(_) }
    invariant every it in all { playthrough.kitchen.cauldrons[it.cauldron] is :filled(_) }

    // Nothing that has been advised is newer than what's still in the queue.
    invariant every it in all {
      every j in i..queue.size {
        ready_at(playthrough.kitchen.cauldrons[it.cauldron]) <= queue[j].0
      }
    }

    trial.send(cauldron) catch refusal {
      if refusal != :nobody_to_feed { panic("this is the oldest cooked food that's left") }
      leftovers.push(cauldron)
      continue
    }

    all.push(Advice { cauldron, job: :send, at })
  }

  all + in_the_way(trial, playthrough.deliveries, leftovers)
    .map(cauldron => Advice { cauldron, job: :throw_out, at })
}

// Leftovers are kept for latecomers, unless more people could be fed by emptying one more cauldron.
fn in_the_way(
  kitchen: Kitchen,
  deliveries: [Delivery],
  leftovers: [CauldronId],
) -> List<CauldronId> {
  claim every cauldron in result { leftovers.has(cauldron) }

  var trial = copy kitchen, to_empty = List<CauldronId>()
  for cauldron in leftovers {
    before = going_without(trial, deliveries)
    trial.throw_out(cauldron) catch _ { panic("leftovers are cooked food") }
    if going_without(trial, deliveries) >= before { break }
    to_empty.push(cauldron)
  }

  to_empty
}

// How many would miss the current sitting, if there is one, even with the proposed batches.
fn going_without(kitchen: Kitchen, deliveries: [Delivery]) -> Int {
  Plan(kitchen, deliveries).covers.first()?.gap() else 0
}

pub fn due_now(playthrough: Playthrough) -> List<Advice> {
  claim sends_oldest_first(result, playthrough.kitchen.cauldrons)

  advise(playthrough).filter(it => it.at <= playthrough.kitchen.now)
}

// The next time that there's a report to hear or something new to do, or else the end of the day.
pub fn next_stop(playthrough: Playthrough) -> Minute {
  var ahead = copy playthrough, known = due_now(playthrough)
  while not ahead.is_over() {
    ahead.advance_to(ahead.kitchen.now + tick)
    due = due_now(ahead)
    has_news = ahead.reports.size > playthrough.reports.size
    if has_news or due.any(it => known.all(other => other.cauldron != it.cauldron)) { break }
    known = due
  }

  ahead.kitchen.now
}

// Moves the clock on to `time`, doing all that's advised before then.
pub fn follow_advice(edit playthrough: Playthrough, time: Minute) {
  while playthrough.kitchen.now < time and not playthrough.is_over() {
    if due_now(playthrough).first() is some(advice) {
      playthrough.play(advice.move()) catch _ { panic("the kitchen refused what was advised") }
    } else {
      playthrough.advance_to(min(next_stop(playthrough), time))
    }
  }
}
