// How a plan used to be wired, so that it can tell what the author of an offline change saw.
import json { Json }
import server/store
import ./wiring { Cable, Device, End, Formats, Name, Wiring }

// A plan is saved whole at each change, so this can't be as long as its history.
const max_past_bytes = 100_000

// A cable's position, since their order settles which gets a free port, then its two devices and
// ports, and what it carries. As JSON, a Cable would take twice the room.
type PastCable = (Size, Name, Name, Name, Name, Formats)

// What takes the wiring back to how it was before one revision.
data Undo {
  added_devices: List<Name> = [],
  added_cables: List<Name> = [],
  devices: Map<Name, Device> = Map(),
  cables: Map<Name, PastCable> = Map(),
}

Undo is Json {
  is_saved = true
  omits_defaults = true
}

// A cable that's pulled out and laid again goes to the end of the order, so it needs a record even
// if it's just as it was. Its two positions can't show that, since each removal shifts the cables
// after it. So `in_order` counts those that have kept their turn, which is where the next such one
// will be.
fn undo_between(before: Wiring, after: Wiring) -> Undo {
  var cables = Map<Name, PastCable>(), in_order = 0
  for position in 0..before.cables.size {
    name = before.cables.key_at(position)
    cable = before.cables.value_at(position)
    is_in_order = after.cables.position(name) == in_order
    if is_in_order { in_order += 1 }
    if not is_in_order or after.cables[name] != cable {
      Cable { from, to, carries } = cable
      cables[name] = (position, from.device, from.port, to.device, to.port, carries)
    }
  }

  Undo {
    added_devices: after.devices.keys().filter(name => not before.devices.has(name)),
    added_cables: after.cables.keys().filter(name => not before.cables.has(name)),
    devices: before.devices.filter((name, device) => after.devices.get(name) != device),
    cables,
  }
}

fn Undo.apply(self, edit devices: Map<Name, Device>, edit cables: List<(Name, Cable)>) {
  for name in @added_devices { devices.swap_remove(name) }
  for name, device in @devices { devices[name] = device }

  added = Set.of(@added_cables)
  cables.retain(((name, _)) => not added.has(name) and not @cables.has(name))
  for name, (position, source, output, target, input, carries) in @cables {
    (from, to) = (End { device: source, port: output }, End { device: target, port: input })
    cables.insert(position, (name, Cable { from, to, carries }))
  }
}

// `undo` is JSON, which takes far less memory than its value, and less time to copy and save.
data Rewiring { revision: Size, undo: Text }

pub type Past {
  // The first revision whose wiring is known. It's none until a change has been noted.
  oldest: Size? = none,
  rewirings: List<Rewiring> = [],  // each revision after that one that changed the wiring
}

pub Past is store.Row

pub fn Past.empty() -> Past { Past {} }

// Notes the change that follows the revision `last`, and forgets as few older ones as will do.
pub fn Past.note(
  edit self,
  last: Size,
  before: Wiring,
  after: Wiring,
  max_bytes: Int = max_past_bytes,
) {
  if @oldest is none { @oldest = last }
  undo = undo_between(before, after)
  if undo == (Undo {}) { return }

  @rewirings.push(Rewiring { revision: last + 1, undo: json.encode(undo) })
  var bytes = @rewirings.sum(it => it.undo.size)
  while bytes > max_bytes and @rewirings.size > 1 {
    forgotten = @rewirings.remove(0)
    bytes -= forgotten.undo.size
    @oldest = forgotten.revision
  }
}

// The wiring as it was at a revision, given the `latest`. It's none if that has been forgotten.
pub fn Past.wiring_at(self, revision: Size, latest: Wiring) -> Wiring? {
  if revision < try @oldest { return none }
  var devices = copy latest.devices, cables = latest.cables.into_list()
  for later in reverse @rewirings {
    if later.revision <= revision { break }
    undo = json.try_decode<Undo>(later.undo) else panic("it was noted as JSON")
    undo.apply(edit devices, edit cables)
  }

  var earlier = Wiring.empty()
  for name, device in devices { _ = earlier.add_device(name, device) }
  for (name, cable) in cables {
    if earlier.plug(name, cable) is not none { panic("it was plugged in then") }
  }

  earlier
}
