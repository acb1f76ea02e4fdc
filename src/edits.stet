// What people ask of a plan, and what they're told about it.
import json { Json }
import ./activity { Activity, AtDevice }
import ./wiring { Cable, Connectors, Device, End, ListedPorts, Name, Obstacle, Rivals }

pub data Named { name: Name }
pub data NamedDevice { name: Name, device: Device }
pub data NamedCable { name: Name, cable: Cable }
pub data NamedActivity { name: Name, activity: Activity }

pub data Replacement { name: Name, device: Device, ports: ListedPorts? = none }
  where ports is not some(listed)
      or (listed.inputs.all((_, port) => device.inputs.has(port))
        and listed.outputs.all((_, port) => device.outputs.has(port))),
    "can only give ports that the new device has on that side"

pub fn Replacement.listed(self) -> ListedPorts { @ports else ListedPorts {} }

pub type Edit =
  | add_device(NamedDevice)
  | replace_device(Replacement)
  | remove_device(Named)
  | connect(NamedCable)  // lays a cable, or moves the one that has this name
  | disconnect(Named)
  | save_activity(NamedActivity)
  | remove_activity(Named)

pub Edit is Json { tag = :member("op") }

pub type Edits = List<Edit> where it.size <= 1000, "can have at most 1000 edits"
pub type Choices = List<Int> where it.size <= 1000, "can have at most 1000 alternatives"

// `base` is the revision that its author last saw. They choose `id`, so that a repeat is
// recognized.
// Alternatives are discarded first, then accepted, and then the edits are made.
pub data Change {
  id: Name,
  base: Size,
  discard: Choices = [],
  accept: Choices = [],
  edits: Edits = [],
}

pub Change is Json { is_saved = true }

// Listing no ports is the same as leaving them out. A route calls this on the change that it reads,
// so that both are shown, and recognized as repeats, alike.
pub fn Change.without_empty_ports(take self) -> Change {
  for edit proposal in @edits {
    if edit proposal is :replace_device(it) and it.ports == some(ListedPorts {}) { it.ports = none }
  }

  self
}

// Why an edit is an alternative, and not part of the accepted plan.
pub type Reason =
  | port_taken(Rivals)
  | no_such_output(End)
  | no_such_input(End)
  | different_connectors(Connectors)
  | no_such_device
  | name_taken
  | changed_since_base
  | unmatched  // Its device was replaced by one that had no port for it.
  | device_removed
  | displaced              // An alternative was accepted in its place.
  | device_held(AtDevice)  // Its change had just failed to add or replace a device at one end.

pub Reason is Json { tag = :member("kind") }

pub fn reason_for(obstacle: Obstacle) -> Reason {
  match obstacle {
    :port_taken(rivals) => :port_taken(rivals)
    :no_such_output(end) => :no_such_output(end)
    :no_such_input(end) => :no_such_input(end)
    :different_connectors(connectors) => :different_connectors(connectors)
  }
}

pub type Outcome = applied(Applied) | unchanged | held(Held) | no_such_alternative
pub Outcome is Json { tag = :member("result") }

// What an edit did to cables that it didn't name. `displaced` is the alternative that keeps the
// device or the activity that an acceptance overwrote or removed.
pub data Applied {
  moved: Map<Name, Cable> = Map(),
  unplugged: List<Unplugged> = [],
  displaced: Int? = none,
}

pub data Unplugged { name: Name, cable: Cable, alternative: Int }
pub data Held { alternative: Int, reason: Reason }
