#!/bin/sh
# Adds the package to a new program that promises never to panic, and releases README.md's examples.
# The program has to prove the package's claims again, which takes minutes, so this isn't in test/.
set -eu

package=$(cd "$(dirname "$0")/.." && pwd)
work=$(mktemp -d)
trap 'rm -rf "$work"' EXIT

stet new "$work/exchange" tool empty > /dev/null
cd "$work/exchange"
stet add "$package" exchange/callrouter

release_example() {
  printf 'must not panic\n\n' > src/main.stet
  awk -v n="$1" '/^```/ { inside = /stet/ && ++seen == n; next } inside' "$package/README.md" >> src/main.stet
  stet release
}

release_example 1
test "$(out/main)" = "line 7"

release_example 2
test "$(out/main | tr '\n' ,)" = "2: wait,27: wait,271: wait,2718: line 7,"

release_example 3
test "$(out/main)" = "900 is barred"

release_example 4
test "$(out/main | tr '\n' ,)" = "112 is on line 9,900 is barred,"

# A program only proves the claims that it needs, so this one relies on the rest of the interface.
cat > src/main.stet <<'STET'
must not panic

import exchange/callrouter { Line, Number, Route, Router }

fn smallest_router(routes: [Route]) -> Router {
  claim if succeeds { result.follows(routes) }
  claim terminates

  plan = callrouter.plan(routes)
  plan.build(plan.bytes())
}

fn route_alone(router: Router, number: Number) -> Line? {
  claim result == router.route(number)

  var lines: [Line?; 1] = [none]
  router.route_all([number], edit lines)
  lines[0]
}

fn main() {
  router = smallest_router([Route { prefix: "5", line: 7 }])
  number = Number.parse("555") else return Console.print("not a number")
  line = route_alone(router, number) else return Console.print("no route")
  Console.print("line {line} from {router.bytes()} bytes")
}
STET

stet release
test "$(out/main)" = "line 7 from 24 bytes"
