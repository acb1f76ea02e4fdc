// Asks the built server for the most that can run together: 50 activities of 16 signals, each of
// which goes through a zone of every device in a row of 100.
import exec
import format
import json { Json }
import /src/activity { Activity, Link, Signal }
import /src/edits { Change, Edit, NamedActivity }
import /src/wiring { Device, Name, Zone, Zoning }
import ./built_server
import ./rows { Row, long_name }

data Receipt is Json { revision: Int }
data Traced is Json { trace: Trace }
data Trace is Json { zones: Map<Text, Map<Text, Text>>, routes: List<List<Link>> }

// It has a zone for each of its 32 outputs.
fn matrix() -> Device {
  names = List.filled_by(32, number => Name("{number}"))
  zones = Map.of(names, name => (copy name, Zone { outputs: Set.of([name]), inputs: none }))
  Device { ..rows.relay(names), zoning: format.Flat(Zoning { zones }) }
}

fn main() {
  var server = built_server.start()
  (api, plan) = built_server.new_plan()

  row = Row { device: matrix(), output: "31" }
  signal = Signal { from: long_name(0), to: long_name(99), format: "vista", arrives_as: none }
  activity = Activity { signals: List.filled(16, signal) }
  names = List.filled_by(50, long_name)
  saves = names.map(name => Edit.save_activity(NamedActivity { name, activity }))
  first = json.encode(Change { id: "first", base: 0, edits: row.edits() + saves })
  _ = api.post_json<Receipt>("/plans/{plan}/changes", first)

  asked = json.object().put("activities", names).finish()
  found = api.post_json<Traced>("/plans/{plan}/together", asked).trace
  if found.routes.count(route => route.size == 99) != 800 { panic("a route is missing") }
  if found.zones.count((_, it) => it.get("31") == "in") != 98 { panic("a zone is missing") }
  _ = exec.stop(server, :term, 10s)
}
