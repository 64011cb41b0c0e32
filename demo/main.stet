// A small exchange. It asks for too little memory, learns how much it needs, and routes some calls.

import callrouter { Number, OverBudget, Route, Router }

const line_names: List<Text> = ["Capital", "Harbor", "Palace", "Emergency", "Abroad"]

const routes: List<Route> = [
  Route { prefix: "2", line: 0 },
  Route { prefix: "27", line: 1 },
  Route { prefix: "27185", line: 2 },
  Route { prefix: "112", line: 3 },
  Route { prefix: "00", line: 4 },
]

fn describe(router: Router, dialled: Str) -> Text {
  number = Number.parse(dialled) else return "not a number"
  line = router.route(number) else return "no route"
  line_names[line]
}

fn main() {
  router = callrouter.compile(routes, 128) catch OverBudget(refusal) {
    Console.print("128 bytes aren't enough: {refusal}")
    callrouter.compile(routes, refusal.least_bytes)
  }

  Console.print("{routes.size} routes take {router.bytes()} bytes")
  for dialled in ["2345678", "2700000", "2718528", "112", "0044207946", "9876543", "27-18"] {
    Console.print("{dialled.pad_end(10)} -> {describe(router, dialled)}")
  }
}
