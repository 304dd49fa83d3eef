// Renders previews for 5,000 customers, just after one of them has uploaded material that hangs.

import cores
import shardpool { Config, Ending, Outcome, Pool, Ticket, Worker }
import tasks

const customers = 5000
const bad_customer = 1313

locked port Previews = Pool<Text, Text>
shared port Results = Tally { add, summary }

type Tally { rendered: Int = 0, crashed: Int = 0, rejected: Int = 0, stuck: Int = 0 }

fn Tally.add(edit self, outcome: Outcome<Ending<Text>>) {
  match outcome.fate {
    :completed(:returned(_preview)) => @rendered += 1
    :completed(:stopped(_)) => @crashed += 1
    :rejected(_) => @rejected += 1
    :stuck(_) => @stuck += 1
  }
}

fn Tally.summary(self) -> Text {
  "{@rendered} rendered, {@crashed} crashed, {@rejected} rejected, {@stuck} stuck"
}

fn render(_worker: Worker, ticket: Ticket<Text>) -> Text {
  _ = tasks.sleep(if ticket.job == "endless.gif" { forever } else { 1ms })
  "preview of {ticket.job}"
}

fn submit(customer: Int, upload: Str) {
  _ = shardpool.submit(Previews, customer, upload) catch reason {
    Console.print("customer {customer}'s {upload} wasn't accepted: {reason}")
  }
}

fn bad_morning() {
  Console.print(
    "Customer {bad_customer} uploads five files that hang, and the rest one good one each."
  )
  for _ in 0..5 { submit(bad_customer, "endless.gif") }
  for customer in 0..customers {
    if customer != bad_customer { submit(customer, "banner.png") }
  }

  // Only its fifth file is left, which is held in quarantine.
  wait_until(() => Previews.unsettled() <= 1)
  for culprit in Previews.culprits() {
    if Previews.report(culprit) is some(report) { Console.print("\n{report}\n") }
  }

  Console.print("It mends its material, and uploads ten more.")
  for _ in 0..10 { submit(bad_customer, "mended.gif") }
  wait_until(() => not Previews.is_quarantined(bad_customer))
  Console.print("It has passed its trials, and is back on its own workers.")
}

fn wait_until(is_ready: fn() -> Bool) {
  while not is_ready() and tasks.sleep(10ms) is :woke {}
}

fn main() {
  config = Config { stop_after: 500ms, trial_interval: 200ms }
  with Previews = Pool<Text, Text>.new(config), Results = Tally {} {
    for customer in 0..customers { Previews.add_customer(customer) }

    shardpool.run(
      Previews,
      threads: count => cores.each(count, thread => shardpool.serve(Previews, thread, render)),
      on_outcome: outcome => Results.add(outcome),
      body: bad_morning,
    )

    Console.print(Results.summary())
  }
}
