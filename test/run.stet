// Runs the built server on a plan with as many devices, cables and activities as its quotas allow,
// for what a simulation can't show: real sockets and files, and that tracing fits in the CPU time
// that a change is given. all_together.stet has the most signals.
import exec
import json { Json }
import unix
import /src/activity { Activity, Signal }
import /src/edits { Change, Edit, NamedActivity, NamedCable, NamedDevice, Replacement }
import /src/wiring { Cable, Device, End, Formats, Name }
import ./built_server
import ./rows { long_name }

data Receipt is Json { revision: Int, breaks: List<Text>, traces: Map<Text, Trace> }
data Traces is Json { revision: Int, activities: Map<Text, Trace> }
data Trace is Json { status: Text, faults: List<Fault> = [] }
data Fault is Json { device: Text }

fn eight_formats() -> Formats { Set.of(List.filled_by(8, number => long_name(number))) }

fn relay() -> Device {
  ports = Map.of_pairs(List.filled_by(10, number => (long_name(number), Name("plug"))))
  formats = eight_formats()
  Device { inputs: ports, outputs: ports, sends: formats, accepts: formats, passes: formats }
}

// A row of 100 devices and 500 cables, and 50 activities that each send 8 signals from end to end.
// With the 16 that are allowed, routes this long would be too complex, so nothing would break.
fn large_plan() -> List<Edit> {
  var all = List<Edit>()
  for number in 0..100 {
    all.push(:add_device(NamedDevice { name: long_name(number), device: relay() }))
  }

  for number in 0..500 {
    (device, port) = (number % 99, long_name(number / 99))
    from = End { device: long_name(device), port }
    to = End { device: long_name(device + 1), port }
    cable = Cable { from, to, carries: eight_formats() }
    all.push(:connect(NamedCable { name: long_name(number), cable }))
  }

  signals = eight_formats()
    .map(format => Signal { from: long_name(0), to: long_name(99), format, arrives_as: none })
  for number in 0..50 {
    all.push(:save_activity(NamedActivity {
      name: long_name(number),
      activity: Activity { signals },
    }))
  }

  all
}

fn main() {
  var server = built_server.start()
  (api, plan) = built_server.new_plan()

  first = json.encode(Change { id: "first", base: 0, edits: large_plan() })
  built = api.post_json<Receipt>("/plans/{plan}/changes", first)
  if built.traces.count((_, it) => it.status == "working") != 50 {
    panic("an activity doesn't work")
  }

  // One device in the middle stops passing anything along.
  middle = Replacement { name: long_name(50), device: Device { ..relay(), passes: Set() } }
  downgrade = json.encode(Change { id: "downgrade", base: 1, edits: [:replace_device(middle)] })
  preview = api.post_json<Receipt>("/plans/{plan}/preview", downgrade)
  receipt = api.post_json<Receipt>("/plans/{plan}/changes", downgrade)
  if receipt != preview or receipt.breaks.size != 50 { panic("the receipt is wrong") }
  if not receipt.traces.all((_, it) => it.faults.first()?.device == long_name(50)) {
    panic("the device isn't blamed")
  }

  // The plan and the receipt are really on the disk.
  _ = exec.stop(server, :kill, 0s)
  server = built_server.start()
  if api.get_json<Traces>("/plans/{plan}/activities").activities != receipt.traces {
    panic("the plan is lost")
  }

  if api.post_json<Receipt>("/plans/{plan}/changes", downgrade) != receipt {
    panic("the receipt is lost")
  }

  // On Windows, :term is a kill.
  stopped = exec.stop(server, :term, 10s)
  if stopped is not :exited(0) and Process.system() is not :windows {
    panic("the server didn't stop cleanly")
  }
}
