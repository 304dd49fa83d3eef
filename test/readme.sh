#!/bin/sh
# Runs each of README.md's programs as it's shown, in a new project that has added the package.
set -e
package=$PWD
program=$(mktemp -d)
trap 'rm -rf "$program"' EXIT
cd "$program"
stet new . tool empty
stet add "$package" ads/shardpool
echo "  may use Clock, tasks" >> package.stet

run_example() {
  awk -v wanted="$1" '/^```/ { inside = /stet/ && ++seen == wanted; next } inside' \
    "$package/README.md" > src/main.stet
  stet run src/main.stet
}

test "$(grep -c '^```stet' "$package/README.md")" = 2
run_example 1 > printed
test "$(cat printed)" = "preview of banner.png"
run_example 2 > printed
test "$(head -n 1 printed)" = "customer 42: 1 overrun, not in quarantine"
