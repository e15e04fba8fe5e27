// The next thing to do with each cauldron, and when.
import ./cauldron { CauldronId, cauldron_count }
import ./clock { Minute, Sitting, current_sitting, tick }
import ./drill { Drill, Move }
import ./outlook { Outlook, time_to_cook }
import ./planner { Plan, Proposal }

pub type Job = start(Proposal) | light(Sitting) | send(portions: Int) | throw_out

pub data Advice { key cauldron: CauldronId, job: Job, at: Minute }

pub fn Advice.move(self) -> Move {
  match @job {
    :start(proposal) => :start(@cauldron, proposal.recipe, proposal.portions)
    :light(_) => :light(@cauldron)
    :send(_) => :send(@cauldron)
    :throw_out => :throw_out(@cauldron)
  }
}

pub fn advise(drill: Drill) -> List<Advice> {
  kitchen = drill.kitchen
  plan = Plan(kitchen, drill.deliveries)
  purposes = Outlook(kitchen).purposes
  var all =
    plan.proposals.map(it => Advice { cauldron: it.cauldron, job: :start(it), at: it.start_at })
  for cauldron in 0..cauldron_count {
    if kitchen.cauldrons[cauldron] is :soaking(_, until) and purposes[cauldron] is some(sitting) {
      at = max(until, time_to_cook(kitchen, :beans, sitting))
      all.push(Advice { cauldron, job: :light(sitting), at })
    }

    food = kitchen.cauldrons[cauldron].ready_food(kitchen.now) else continue
    wanted = kitchen.shares_of(food).sum()
    if wanted > 0 {
      all.push(Advice { cauldron, job: :send(wanted), at: kitchen.now })
    } else if is_in_the_way(drill, plan, cauldron) {
      all.push(Advice { cauldron, job: :throw_out, at: kitchen.now })
    }
  }

  all.sorted_by(it => (it.at, it.cauldron))
}

// Leftovers are kept for latecomers, unless more people could be fed by emptying their cauldron.
fn is_in_the_way(drill: Drill, plan: Plan, cauldron: CauldronId) -> Bool {
  cover = plan.covers.first() else return false
  var emptied = copy drill.kitchen
  emptied.throw_out(cauldron) catch _ { return false }
  Plan(emptied, drill.deliveries).covers[0].gap() < cover.gap()
}

pub fn due_now(drill: Drill) -> List<Advice> {
  advise(drill).filter(it => it.at <= drill.kitchen.now)
}

// The next time that there's a report to hear or something new to do, or else the end of the day.
pub fn next_stop(drill: Drill) -> Minute {
  var ahead = copy drill, known = due_now(drill)
  while not ahead.is_over() {
    ahead.advance_to(ahead.kitchen.now + tick)
    due = due_now(ahead)
    has_news = ahead.reports.size > drill.reports.size
    if has_news or due.any(it => known.all(other => other.cauldron != it.cauldron)) { break }
    known = due
  }

  ahead.kitchen.now
}
