// The long names and the rows of devices that the scripts in this folder send.
import /src/edits { Edit, NamedCable, NamedDevice }
import /src/wiring { Cable, Device, End, Formats, Name }

// It has as many bytes as a name may.
pub fn long_name(number: Int) -> Name { number.zero_pad(64) }

fn vista() -> Formats { Set.of([Name("vista")]) }

// It sends, passes and accepts "vista", and has the one input "in".
pub fn relay(outputs: [Name]) -> Device {
  Device {
    inputs: Map.of_pairs([(Name("in"), Name("hdmi"))]),
    outputs: Map.of(outputs, name => (copy name, Name("hdmi"))),
    sends: vista(),
    accepts: vista(),
    passes: vista(),
  }
}

// 100 copies of a relay, each joined to the next by its `output`.
pub data Row { device: Device, output: Name }

pub fn Row.cable_after(self, number: Int) -> Edit {
  from = End { device: long_name(number), port: @output }
  to = End { device: long_name(number + 1), port: "in" }
  :connect(NamedCable { name: long_name(number), cable: Cable { from, to, carries: vista() } })
}

pub fn Row.edits(self) -> List<Edit> {
  List.filled_by(100, it => Edit.add_device(NamedDevice { name: long_name(it), device: @device }))
    + List.filled_by(99, it => @cable_after(it))
}
