// Checks that a Pool reports a hang on time, wherever in a job it is, and whatever came before it.

import cores
import shardpool { Pool, Ticket, Worker }
import sim
import tasks
import ./example_pool { neighbors }

type Step = returns | panics | hangs

// A job builds locals that have these cleanups, and then does its work.
data Plan { cleanups: [Step; 2] = [:returns; 2], work: Step = :returns }

fn Plan.count(self, step: Step) -> Int { @cleanups.count(own => own == step) + Int(@work == step) }

unique type Local { step: Step } cleanup take_step(step)

fn take_step(step: Step) {
  match step {
    :returns => {}
    :panics => panic("bad material")
    :hangs => _ = tasks.sleep(forever)
  }
}

fn perform(_worker: Worker, ticket: Ticket<Plan>) {
  _locals = ticket.job.cleanups.map(step => Local { step })
  take_step(ticket.job.work)
}

locked port Jobs = Pool<Plan, ()>

type Few = Int where 0 <= it <= 3

test "a job is reported at its time limit just if it hangs, and its neighbor's jobs get through" (
  plan: Plan,
  quick_jobs_ahead: Few,
) with Jobs = neighbors<Plan>() {
  sim.set_max_delay(0ms)
  sim.allow_panics(2 * plan.count(:panics))
  for _ in 0..2 * quick_jobs_ahead { _ = shardpool.submit(Jobs, 0, Plan {}) }
  _ = shardpool.submit(Jobs, 0, plan)
  for _ in 0..8 { _ = shardpool.submit(Jobs, 1, Plan {}) }
  shardpool.run(
    Jobs,
    threads: count => cores.each(count, thread => shardpool.serve(Jobs, thread, perform)),
    on_outcome: outcome => if outcome.customer == 1 {
      expect outcome.fate == :completed(:returned(()))
    },
    body: () => {
      _ = tasks.sleep(1s + 20ms)
      expect Jobs.unsettled() == 0
      expect Jobs.culprits() == if plan.count(:hangs) > 0 { [0] } else { [] }
    },
  )
}
