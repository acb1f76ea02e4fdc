# Home theater wiring plan

An HTTP service where an owner and installers edit a plan of devices, ports and cables. It merges
rewiring that was done offline, keeps competing connections as alternatives, and traces saved
activities to the inputs that make them work, or to the cable or device that prevents them.

    stet build
    tmp/main    # serves http://127.0.0.1:8080, and saves in data/

`HOST`, `PORT` and `DATA` change those, and `HOSTS` lists the names that it answers to.

**Set `JOIN_CODE` on any server that strangers can reach.** Joining then needs the same text as `"code"`
in its body. Without it anyone can join, and one account can take about 700 MB of memory. Choose a long
code, since wrong guesses aren't slowed down.

## A first plan
This uses curl and python3. Join, and make a plan:

```sh
field() { python3 -c "import json, sys; print(json.load(sys.stdin)['$1'])"; }
URL=http://127.0.0.1:8080
TOKEN=$(curl -s $URL/join --json '{"name": "ann", "password": "a long password"}' | field token)
api() { curl -s -w '\n' -H "Authorization: Bearer $TOKEN" "$@"; }
PLAN=$URL/plans/$(api $URL/plans --json '{"title": "Basement"}' | field id)
```

Wire a player through an amp to a TV, save an activity, and ask how to play it:

```sh
api $PLAN/changes --json '{"id": "first", "base": 0, "edits": [
  {"op": "add_device", "name": "player",
   "device": {"outputs": {"out": "hdmi"}, "sends": ["vista", "surround"]}},
  {"op": "add_device", "name": "amp",
   "device": {"inputs": {"disc": "hdmi"}, "outputs": {"out": "hdmi"},
              "accepts": ["surround"], "passes": ["vista"]}},
  {"op": "add_device", "name": "tv", "device": {"inputs": {"in1": "hdmi"}, "accepts": ["vista"]}},
  {"op": "connect", "name": "short", "cable": {"carries": ["vista", "surround"],
   "from": {"device": "player", "port": "out"}, "to": {"device": "amp", "port": "disc"}}},
  {"op": "connect", "name": "long", "cable": {"carries": ["vista"],
   "from": {"device": "amp", "port": "out"}, "to": {"device": "tv", "port": "in1"}}},
  {"op": "save_activity", "name": "movie", "activity": {"signals": [
    {"from": "player", "to": "tv", "format": "vista"},
    {"from": "player", "to": "amp", "format": "surround"}]}}]}'

api $PLAN/activities/movie    # "status":"working","inputs":{"amp":"disc","tv":"in1"}
```

See what another amp would break. The cable `short` moves to its port `aux`, and `long` is listed as
unplugged:

```sh
api $PLAN/preview --json '{"id": "new amp", "base": 1, "edits": [
  {"op": "replace_device", "name": "amp",
   "device": {"inputs": {"aux": "hdmi"}, "accepts": ["surround"]}}]}'    # "breaks":["movie"]
```

Left to itself, a cable takes the first free port that suits it. Use `ports` to say which new port stands
for which old one:

```sh
api $PLAN/preview --json '{"id": "other amp", "base": 1, "edits": [
  {"op": "replace_device", "name": "amp", "ports": {"inputs": {"disc": "BD"}},
   "device": {"inputs": {"GAME": "hdmi", "BD": "hdmi"}, "outputs": {"out": "hdmi"},
              "accepts": ["surround"], "passes": ["vista"]}}]}'    # `short` is moved to "BD"
```

A cable that wants taken ports is kept as an alternative. Accepting it turns its rivals into
alternatives:

```sh
api $PLAN/changes --json '{"id": "direct", "base": 1, "edits": [
  {"op": "connect", "name": "direct", "cable": {"carries": ["vista"],
   "from": {"device": "player", "port": "out"}, "to": {"device": "tv", "port": "in1"}}}]}'

api $PLAN/changes --json '{"id": "choose", "base": 2, "accept": [1]}'
```

Give the amp a second zone, put its two cables back, and ask whether records can play on the patio
during the movie:

```sh
api $PLAN/changes --json '{"id": "patio", "base": 3, "edits": [
  {"op": "replace_device", "name": "amp",
   "device": {"inputs": {"disc": "hdmi", "phono": "rca"}, "outputs": {"out": "hdmi", "z2": "rca"},
              "accepts": ["surround"], "passes": ["vista", "stereo"],
              "zones": {"patio": {"outputs": ["z2"], "inputs": ["phono"]}}}},
  {"op": "add_device", "name": "deck", "device": {"outputs": {"out": "rca"}, "sends": ["stereo"]}},
  {"op": "add_device", "name": "horn", "device": {"inputs": {"in": "rca"}, "accepts": ["stereo"]}},
  {"op": "connect", "name": "needle", "cable": {"carries": ["stereo"],
   "from": {"device": "deck", "port": "out"}, "to": {"device": "amp", "port": "phono"}}},
  {"op": "connect", "name": "garden", "cable": {"carries": ["stereo"],
   "from": {"device": "amp", "port": "z2"}, "to": {"device": "horn", "port": "in"}}},
  {"op": "save_activity", "name": "records", "activity": {"signals": [
    {"from": "deck", "to": "horn", "format": "stereo"}]}}]}'

api $PLAN/changes --json '{"id": "back to the amp", "base": 4, "accept": [2, 3]}'
api $PLAN/together --json '{"activities": ["movie", "records"]}'    # "zones":{"amp":{"patio":"phono"}}
```

## Routes
| Route | What it does |
|-|-|
| `POST /join`, `/login`, `/logout`, `DELETE /me` | Accounts. All but the first two routes need the token |
| `POST /plans`, `GET /plans?cursor=` | Makes a plan, or lists those that you own or install |
| `GET /plans/:id` | Its revision, team, devices, cables, activities and alternatives |
| `DELETE /plans/:id` | Deletes it. Only for the owner |
| `POST /plans/:id/installers` | Lets in `{"name": …}`. Only for the owner |
| `DELETE /plans/:id/installers/:user_id` | The owner removes an installer, or an installer leaves |
| `POST /plans/:id/changes` | Merges a change, and returns its receipt |
| `POST /plans/:id/preview` | Returns the receipt or the refusal that sending the change would get now |
| `GET /plans/:id/changes?after=REVISION` | Who changed what since then. Ask again while `has_more`. Past 32 MB, the oldest have a null `change` and `receipt` |
| `GET /plans/:id/activities`, `…/activities/:name` | Traces all activities, or one |
| `POST /plans/:id/together` | Traces `{"activities": [NAME, …]}` as one activity, to tell whether they can run at the same time. Saves nothing |

**A change** has an `id` that you choose, and `base`, the revision that you last saw. With no signal,
collect your edits in one change, and send it until you get a reply. A repeat gets the first
receipt, or 409 `already_merged` once that has been trimmed from the history. A change can `discard` and
then `accept` alternatives by their ids, and then makes its `edits` in order. Each has an `op` and a `name`:

| `op` | Its other field |
|-|-|
| `add_device`, `replace_device` | `device`: any of `model`, `inputs` and `outputs` (each port's connector, by name), `sends`, `accepts`, `passes`, `converts` (`[{"from": …, "to": …}]`) and `zones` (each zone's `outputs` and, if it can't select them all, its `inputs`, by name) |
| `connect`, which lays a cable or moves it | `cable`: `from` an output, `to` an input, and what it `carries` |
| `save_activity` | `activity`: its `signals`. Each has to arrive in its `format`, unless it has `arrives_as` |
| `remove_device`, `disconnect`, `remove_activity` | |

**A replacement** can also have `"ports": {"inputs": {OLD: NEW}, "outputs": {OLD: NEW}}`, or just one side.
The cable that you saw in an OLD port goes to its NEW one, before any other is placed, even if someone has
since moved it to another port on that side. If the connector differs, or NEW is another output in another
zone, it's unplugged and kept as `unmatched`. To swap two cables, replace a device with itself. To move one to
another zone, use `connect`.

To tell what you saw, a plan remembers **the last 100 KB of devices and cables that were changed**, as JSON.
That's about 1,500 moves of a cable with short names, and always includes the latest rewiring. It has no record
of changes that were merged by a build without this memory. From an older base, a replacement with `ports` is
held with `changed_since_base` if a cable that's now in the device was laid or changed after that base. It's
also held if any cable was, and your change has already replaced a device at either end of one of this one's
cables. Accepting it then goes by where the cables are.

**A receipt** says whether each edit was `applied` (with any other cables that it `moved` or
`unplugged`), left the plan `unchanged`, or is `held` as an alternative, and why. An acceptance that
overwrites or removes a device or an activity keeps it as an alternative, whose id is `displaced`. Accepting
such a device puts the cables that are still plugged into it back in the ports that they had. The receipt names
the activities that the change `breaks` and `fixes`, and has the `traces` that are new or different.

**A trace** is `working`, with each signal's route, the `inputs` for the devices' main selections and,
if it uses any, the inputs for their `zones`. Or it's `blocked`, with `faults`: `not_carried` names a
cable, `not_sent`, `not_passed`, `not_converted`, `not_accepted` and `no_such_device` name a device,
`not_selectable` names a zone and an input, `needs_two_inputs` names a device and any `zone`, and
`no_cable` names the devices on each side of a gap.

Where rooms are fed through two matrices, and the cables between those carry the same formats, too few cables
is `needs_two_inputs` for a zone of the first matrix. With enough, two sources on one TV is that for the zone
that feeds the TV. Both are found for up to 16 cables and 16 rooms.

If the search runs out of steps, the trace is `too_complex`. That can still happen:
- in place of `blocked`, if the cables between two matrices differ, or their zones can't all select the same
  inputs, or the clash isn't simply more sources than there are zones or cables to take them;
- in place of `working`, if one activity sends more than about 12 sources across two matrices. Save them as
  several activities and ask for those together, since each brings its own steps;
- in place of either, if just finding each signal's own route takes most of the steps, as on very long routes or
  through devices with dozens of conversions.

A device may send its own signal beside one that it passes, so a receiver's radio and a record can both be
`working` on one speaker. **Enter a built-in tuner as a device of its own**, with a cable to an input, if it's to
compete with the inputs.

A plan can't tell a sound cable from a picture cable that's too old. So a pulled cable may be blamed on
another that joins the same devices, as `not_carried`, where you'd expect `no_cable`.

NOTES.md has the finer rules and the quotas.

## What's proved, and what's tested
The numbers are those of the rules in NOTES.md. The proofs take the store's word for its tables, and
cover calls that return. They stop at the functions that the routes call, so signing in, reading a
request and writing a value as JSON are only tested.

What's proved of a change is about one that's taken. A change is refused whole if it's malformed, has a
base that the plan hasn't reached, or passes a quota. That merging refuses no other is only tested.

**1. One cable to a port.**
- Proved: a port never holds two cables, and every cable joins an output and an input that exist and
  have the same connector. A cable is refused by the wiring only if it would break one of those.

**2. Working means working.**
- Checked on every call: before an activity is reported working, separate code follows each signal. If
  it disagrees with the search, the request fails. That code is proved to accept just the routes on
  which every device and cable handles the format, each output's zone or main selection is on the input
  that the signal came in by, and so is the destination's main selection. It accepts no route through its
  own source or destination, and no zone on an input that it can't select.
- Proved: each `working` trace has passed that check against the right plan. For a receipt, that's the
  plan that the change saves, and for the activity routes it's the one that's stored. Each activity in
  `fixes` comes with such a trace. If activities work together, one set of settings delivers every signal
  of each one that was named.
- Only tested, against slow models on small random plans: that settings are found whenever there are
  any, that only those in use are listed, that they take the fewest links and then conversions, that the
  faults are those that NOTES.md describes, and that a clash is real and names a selection that alone prevents
  the activity, if there is one and it has no cable to spare.
- Only tested, on random houses of up to 32 rooms and on rows of devices: that the search doesn't run
  out of steps, and that cables and devices that are too old for a format are the ones blamed.
- Only tested, on random rooms behind two matrices: that too few cables, and two sources on one TV, are named.
- Only tested, by examples: the order and the steps of activities that are traced together, and that
  large matrices fit in those.

**3. Replacing lists what's unmatched.**
- Proved: after a change, each cable that the plan had or the change laid is still plugged in between
  the same devices, or is listed as `unplugged` on the receipt, unless a later step connected or
  disconnected that very cable. That holds for acceptances as well as edits, and each listed cable is
  kept as the alternative that the receipt names.
- Proved of the wiring, but only tested up to the receipt: a cable that `ports` doesn't list isn't moved
  if it still fits, unless a listed one takes its port. It's unmatched only if no port is left for it,
  counting just the outputs of its own zone.
- Only tested: the list of `moved` cables, and that accepting a cable lists another of the same name.

**4. Offline work.**
- Proved: whatever devices, cables and activities others have left different since my base, my change
  leaves as they are, however many changes came between.
- Proved: each edit is reported as made (`applied` or `unchanged`), or is held and is among the
  alternatives. What's reported as made is in the saved plan, and the rest is as it was, unless another step
  (an edit or an acceptance of the same change) altered that thing, or a cable's device or port.
- For a replacement, that covers just the device. Its `ports` are under rule 12.
- Proved: an alternative goes if a change that saw it discards it or has it accepted, and otherwise
  stays exactly as it is.
- Only tested: that an edit or an acceptance is held only when it has to be, for which whole random
  changes are compared with a slow model. The `reason` that's given is tested by examples.

**5. Repeats.**
- Proved: a merged change gets an entry in the history, with its author, id and receipt. Sending that id
  again changes nothing, and gets that receipt or a refusal. Only a new revision adds an entry, and none
  is removed while its plan lasts.
- Proved: an entry is only ever changed by trimming it, once it and the later ones are counted as over
  32 MB. Up to the 10,000th, no change is refused for the history's size.
- Only tested: that an entry has the edits that were sent, that other edits under a used id get 409, and
  that an exact repeat is refused only once it's trimmed.
- Only tested: that the count of bytes is right and enough is trimmed, that paging through a history
  leaves nothing out, and repeats through crashes, disk faults and racing requests.

**6. Previews.**
- Proved: a preview gets the very receipt or refusal that sending the change would, including for a
  repeat, a used id and the 10,001st change. An activity is in `breaks` just if it traced as working, is
  still there, and no longer does. The compiler checks that a preview saves nothing.
- An activity that was already `too_complex` is never in `breaks`, even if it really worked.
- The server's own limits aren't covered. A preview may succeed where sending runs out of time, memory
  or disk.

**7. Who may see and change a plan.**
- Proved for every route: nobody outside a plan's team changes it or its history, and an installer
  can't delete it or change anyone's place on the team but their own.
- Proved: someone else's plan, and whether it exists, makes no difference to what you get by showing,
  tracing or previewing a plan, or asking for activities together, even in a refusal. Your list of plans
  has only those whose team you're on, and a page of history has only that plan's entries.
- Only tested: that the paging of those two lists, and the replies to writes, give nothing away, and
  that each route passes on the real caller. Timing isn't covered.

**8. My cables, my box.**
- Proved: a change lays no cable to a device while its own latest attempt to add or replace that device
  stands held. So if it asks for a box, then has a cable to it applied, and asks nothing more of that
  device, the box of that name in the saved plan is the one that it asked for.
- Only tested: that no other cable is held for this, and the `reason`.
- This is about one change. A cable that's sent in another goes to whichever box then has the name, and
  so does one that follows an acceptance that got `no_such_alternative`.

**9. Accepting loses nothing.**
- Proved: after a change, each device and activity that the plan had or the change put there is still in
  the plan, or is kept in an alternative that the receipt names as `displaced`, unless one of the
  change's ordinary edits was applied to it.
- Cables are under rule 3, which promises less. An accepted `disconnect` keeps no alternative.
- Only tested: how those alternatives are numbered, and that nothing else is kept as `displaced`.

**10. A moved cable stays in its zone.**
- Proved of the wiring: if a replacement moves a cable to another output, that's in the zone of the same
  name, or in none if the cable was in none. That holds whatever `ports` lists.
- Only tested, against the slow model of merging: that an unlisted cable takes the first such output, and
  that the saved plan and the receipt have it there.

**11. Plans with no zones.**
- Only tested: that 200 random plans trace exactly as they did in the last build without zones, ties and
  running out of steps included, and that a plan which that build saved gets the same answers.

**12. Listed ports.**
- Proved: when a replacement is made or `unchanged`, a cable that was in a listed port at its base, and is
  still on that side of the device, is saved in the port that's named for it, or is listed as `unplugged`. That
  leaves out a cable that another step of the change bears on, by naming it, its device or its port.
- Proved: accepting an alternative does the same for the cables that are recorded with it, or for those in
  its listed ports if none are.
- For a base before the latest revision, the proof takes the plan's word for how it was wired then. Only
  tested: that this memory is right and is consulted, and what happens once a base is too old.
- Proved of one step, but only tested for a whole change: that an entry whose cable has left means the one
  that's now in its port, and that a replacement that's held from an old base records the cables that were
  seen. What you see after your change's earlier steps is only tested, against the slow model.
- Proved of the wiring, but only tested up to the receipt: a listed cable gets its port whenever the
  connector and the zone allow, whatever other cable wanted it.
- Only tested: that the reason is `unmatched`, that a device's replacement with itself is `unchanged` if
  it moves nothing, how `ports` is shown, and that the order of entries, or listing none, means nothing.

**13. Replacements without `ports`.**
- Only tested: that 1,200 random changes get exactly the receipts that they did in the last build without
  `ports`, if each displaced device's cables are forgotten as they were then. And that a plan which that build
  saved with a held replacement gets the same answers.

**14. Going back to a displaced device.**
- Proved of the wiring: if a rival replaces a device, which then comes back with the ports that its cables
  had, every cable that the rival left plugged in is where it began.
- Only tested, on random plans: that an acceptance records those ports, and the round trip through two
  changes. By an example: that a device that was displaced in an earlier build is accepted as it was then.

Refusing malformed zones and `ports`, the join code and the quotas on plans, teams and histories are only
tested, as is that the built server handles the largest plan, 1 MB of listed ports and 800 signals
together, trims its history and survives a kill.
