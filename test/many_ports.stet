// Sends the built server a change of nearly 1 MB, each of whose edits lists all 128 ports of a full
// device, to show that it fits in the CPU time that a change is given. Its base is old, so each
// edit is also made in the wiring that its author saw.
import exec
import json { Json }
import /src/edits { Change, Edit, NamedCable, NamedDevice, Outcome, Replacement }
import /src/wiring { Cable, Device, End, ListedPorts, Name }
import ./built_server
import ./rows { long_name }

data Receipt is Json { edits: List<Outcome> }
data Shown is Json { cables: Map<Name, Cable> }

const turns = 37

fn for_each_port(value: fn(Int) -> Name) -> Map<Name, Name> {
  Map.of_pairs(List.filled_by(64, number => (long_name(number), value(number))))
}

// One of the cables along a row of devices, once those of device 1 have moved on by `shift` ports.
fn cable_in_row(number: Int, shift: Int) -> Cable {
  ends = [number / 64, number / 64 + 1].map(device => End {
    device: long_name(device),
    port: long_name((number + if device == 1 { shift } else { 0 }) % 64),
  })

  Cable { from: ends[0], to: ends[1], carries: Set() }
}

fn main() {
  var server = built_server.start()
  (api, plan) = built_server.new_plan()

  plugs = for_each_port(_ => "plug")
  device = Device { inputs: plugs, outputs: plugs }
  row = List.filled_by(9, it => Edit.add_device(NamedDevice { name: long_name(it), device }))
    + List.filled_by(500, it => {
      Edit.connect(NamedCable { name: long_name(it), cable: cable_in_row(it, 0) })
    })

  first = json.encode(Change { id: "first", base: 0, edits: row })
  _ = api.post_json<Receipt>("/plans/{plan}/changes", first)
  _ = api.post_json<Receipt>("/plans/{plan}/changes", `{"id":"missed","base":1}`)

  next = for_each_port(number => long_name((number + 1) % 64))
  ports = ListedPorts { inputs: next, outputs: next }
  turn = Edit.replace_device(Replacement { name: long_name(1), device, ports })
  change = json.encode(Change { id: "turns", base: 1, edits: List.filled(turns, turn) })
  preview = api.post_json<Receipt>("/plans/{plan}/preview", change)
  receipt = api.post_json<Receipt>("/plans/{plan}/changes", change)
  moves_all = receipt.edits.all(it => it is :applied(applied) and applied.moved.size == 128)
  if receipt != preview or not moves_all { panic("the receipt is wrong") }

  cables = api.get_json<Shown>("/plans/{plan}").cables
  for number in 0..500 {
    if cables[long_name(number)] != cable_in_row(number, turns) { panic("a cable is misplaced") }
  }

  _ = exec.stop(server, :term, 10s)
}
