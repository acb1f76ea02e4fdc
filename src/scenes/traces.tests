// Scenes of tracing activities, alone and together.
import json
import server/scenarios { kill, start }
import /src/activity { Activity }
import /src/clients {
  new_theater, old_avr, send, sign_up, together, with_server, with_stereo, with_three_rooms,
}
import /src/edits { Edit }
import /src/samples { connect }
import /src/wiring { Device }

test "a saved activity is traced through the plan as it now is" with scenarios {
  with_server(() => {
    ann = sign_up("ann")
    plan = new_theater(ann)
    expect ann.get("{plan}/activities").json_at("activities.movie.inputs")
      == `{"amp":"in1","tv":"in1"}`

    _ = send(ann, plan, "old cable", 1, [connect("long", "amp.out", "tv.in1", "surround")])
    expect ann.get("{plan}/activities/movie").json_at("trace")
      == `{"status":"blocked","faults":[{"kind":"not_carried","cable":"long","format":"vista"}]}`
    expect ann.get("{plan}/activities/karaoke").status() == 404
  })
}

test "a trace gives the zones that it uses, after a restart too" with scenarios {
  with_three_rooms((ann, _, plan) => {
    traces = ann.get("{plan}/activities")
    expect traces.json_at("activities.movie.inputs") == `{"den":"in"}`
    expect traces.json_at("activities.movie.zones") == `{"mx":{"A":"i1"}}`
    kill()
    start([])
    expect ann.get("{plan}/activities").body == traces.body
  })
}

fn save_stereo(name: Str, from: Str, to: Str) -> Edit {
  samples.save_activity(name, Activity { signals: [samples.signal(from, to, "stereo")] })
}

test "an activity's name can have a slash, and one that no path can hold is traced with the rest"
    with scenarios {
  with_stereo((ann, _, plan) => {
    _ = send(ann, plan, "odd", 1, ["CD/radio", ".."].map(name => save_stereo(name, "deck", "left")))
    expect ann.get("{plan}/activities/CD%2Fradio").text_at("trace.status") == "working"
    expect ann.get("{plan}/activities/..").status() == 400
    all = json.parse(ann.get("{plan}/activities").body)
    expect all.at("activities").at("..").at("status").text() == "working"
  })
}

// ## Activities together

test "activities can run together unless they clash, and asking saves nothing" with scenarios {
  with_three_rooms((ann, bob, plan) => {
    both = together(bob, plan, ["movie", "news"])
    expect both.int_at("revision") == 1 and both.text_at("trace.status") == "working"
    expect both.json_at("trace.inputs") == `{"den":"in","bed":"in"}`
    expect both.json_at("trace.zones") == `{"mx":{"A":"i1","B":"i2"}}`
    for place, cable in Map.of_pairs([("0.0", "c1"), ("0.1", "c3"), ("1.0", "c2"), ("1.1", "c4")]) {
      expect both.text_at("trace.routes.{place}.cable") == cable
    }

    expect together(ann, plan, ["news", "movie"]).text_at("trace.routes.0.0.cable") == "c2"
    expect together(ann, plan, ["movie"]).body == ann.get("{plan}/activities/movie").body
    expect together(ann, plan, ["movie", "sport"]).json_at("trace.faults")
      == `[{"kind":"needs_two_inputs","device":"mx","zone":"A","inputs":["i1","i2"]}]`
    expect ann.get(plan).int_at("revision") == 1
  })
}

test "a receiver's own signal can run beside one that it passes, but two inputs can't"
    with scenarios {
  with_stereo((ann, _, plan) => {
    tuner = Device { ..old_avr(), sends: samples.formats("stereo") }
    radio = [samples.replace_device("avr", tuner), save_stereo("radio", "avr", "left")]
    _ = send(ann, plan, "tuner", 1, radio)
    both = together(ann, plan, ["radio", "records"])
    expect both.text_at("trace.status") == "working" and both.text_at("trace.inputs.avr") == "phono"

    _ = send(ann, plan, "player", 2, [save_stereo("radio", "player", "left")])
    expect together(ann, plan, ["radio", "records"]).json_at("trace")
      == `{"status":"blocked","faults":[{"kind":"needs_two_inputs","device":"avr","inputs":["cd","phono"]}]}`
  })
}

test "asking for activities together takes 1 to 50 different names of them" with scenarios {
  with_three_rooms((ann, _, plan) => {
    numbers = List.filled_by(47, number => Text("{number}"))
    more = numbers.map(name => samples.save_activity(name, samples.watching("disc", "hall")))
    _ = send(ann, plan, "more", 1, more)
    fifty = numbers + ["movie", "news", "sport"]
    expect together(ann, plan, fifty).status() == 200
    expect together(ann, plan, ["movie", "nap"]).status() == 404
    bad_lists: List<List<Text>> = [[], ["movie", "movie"], ["nap", "nap"], [" "], fifty + ["nap"]]
    for names in bad_lists { expect together(ann, plan, names).status() == 400 }
    for body in ["\{\}", `{"activities":"movie"}`, `{"activities":[1]}`, `{"activities":null}`] {
      expect ann.post("{plan}/together", body).status() == 400
    }
  })
}

test "a stranger who asks for activities together can't tell that the plan exists" with scenarios {
  with_three_rooms((_, _, plan) => {
    (cy, names) = (sign_up("cy"), [Text(each("movie", "nap"))])
    (real, made_up) = (together(cy, plan, names), together(cy, "/plans/none", names))
    expect real.status() == 404 and real.body == made_up.body
  })
}
