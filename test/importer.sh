#!/bin/sh
# Releases a program that uses the package with a job type of its own. That fails if the package
# leaves it something to prove, as a `must` line or a `pub` function's `proved require` would.
set -e
package=$PWD
program=$(mktemp -d)
trap 'rm -rf "$program"' EXIT
cd "$program"
stet new . tool empty
stet add "$package" ads/shardpool
echo "  may use Clock, tasks" >> package.stet
cat > src/main.stet <<'END'
import ads/shardpool { Pool, Ticket, Worker }
import cores

data Upload { name: Text, scale: F64 }

locked port Previews = Pool<Upload, Text>

fn render(_worker: Worker, ticket: Ticket<Upload>) -> Text { "preview of {ticket.job.name}" }

fn main() {
  with Previews = Pool<Upload, Text>.new() {
    Previews.add_customer(42)
    shardpool.run(
      Previews,
      threads: count => cores.each(count, thread => shardpool.serve(Previews, thread, render)),
      on_outcome: outcome => if outcome.fate is :completed(:returned(text)) { Console.print(text) },
      body: () => { _ = shardpool.submit(Previews, 42, Upload { name: "a.png", scale: 1.5 }) },
    )
  }
}
END
stet check --fix
stet release
test "$(out/main)" = "preview of a.png"
