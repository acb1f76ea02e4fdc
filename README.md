# Home theater wiring plan

This is an HTTP service where the owner of a home theater and their installers edit one plan of its devices,
ports and cables. It merges rewiring that was done offline, and keeps competing connections as alternatives.
It also traces saved activities, such as playing a movie, to the inputs that make them work, or to the cable
or device that prevents them.

To build and start it, run:

    stet build
    tmp/main    # serves http://127.0.0.1:8080, and saves in data/

`HOST`, `PORT` and `DATA` change those, and `HOSTS` lists the names that it answers to.

**Set `JOIN_CODE` on any server that strangers can reach.** Joining then needs the same text as `"code"` in
its body, and gets 403 `wrong_code` without it, whether or not the name is taken. Logging in needs no code,
and an empty one stops the server from starting. Without the setting, anyone can join. An account has no quota
of bytes, so each can take about 700 MB of memory. Choose a long code, since wrong guesses aren't slowed down.

## A first plan
This uses curl and python3. Join, and make a plan:

```sh
field() { python3 -c "import json, sys; print(json.load(sys.stdin)['$1'])"; }
URL=http://127.0.0.1:8080
TOKEN=$(curl -s $URL/join --json '{"name": "ann", "password": "a long password"}' | field token)
api() { curl -s -w '\n' -H "Authorization: Bearer $TOKEN" "$@"; }
PLAN=$URL/plans/$(api $URL/plans --json '{"title": "Basement"}' | field id)
```

Wire a player through an amp to a TV, save an activity, and ask how to play it:

```sh
api $PLAN/changes --json '{"id": "first", "base": 0, "edits": [
  {"op": "add_device", "name": "player",
   "device": {"outputs": {"out": "hdmi"}, "sends": ["vista", "surround"]}},
  {"op": "add_device", "name": "amp",
   "device": {"inputs": {"disc": "hdmi"}, "outputs": {"out": "hdmi"},
              "accepts": ["surround"], "passes": ["vista"]}},
  {"op": "add_device", "name": "tv", "device": {"inputs": {"in1": "hdmi"}, "accepts": ["vista"]}},
  {"op": "connect", "name": "short", "cable": {"carries": ["vista", "surround"],
   "from": {"device": "player", "port": "out"}, "to": {"device": "amp", "port": "disc"}}},
  {"op": "connect", "name": "long", "cable": {"carries": ["vista"],
   "from": {"device": "amp", "port": "out"}, "to": {"device": "tv", "port": "in1"}}},
  {"op": "save_activity", "name": "movie", "activity": {"signals": [
    {"from": "player", "to": "tv", "format": "vista"},
    {"from": "player", "to": "amp", "format": "surround"}]}}]}'

api $PLAN/activities/movie    # "status":"working","inputs":{"amp":"disc","tv":"in1"}
```

See what another amp would break. The cable `short` moves to its port `aux`, and `long` is listed as
unplugged:

```sh
api $PLAN/preview --json '{"id": "new amp", "base": 1, "edits": [
  {"op": "replace_device", "name": "amp",
   "device": {"inputs": {"aux": "hdmi"}, "accepts": ["surround"]}}]}'    # "breaks":["movie"]
```

Left to itself, a cable takes the first free port that suits it. Use `ports` to say which new port stands
for which old one:

```sh
api $PLAN/preview --json '{"id": "other amp", "base": 1, "edits": [
  {"op": "replace_device", "name": "amp", "ports": {"inputs": {"disc": "BD"}},
   "device": {"inputs": {"GAME": "hdmi", "BD": "hdmi"}, "outputs": {"out": "hdmi"},
              "accepts": ["surround"], "passes": ["vista"]}}]}'    # `short` is moved to "BD"
```

A cable that wants taken ports is kept as an alternative. Accepting it turns its rivals into
alternatives:

```sh
api $PLAN/changes --json '{"id": "direct", "base": 1, "edits": [
  {"op": "connect", "name": "direct", "cable": {"carries": ["vista"],
   "from": {"device": "player", "port": "out"}, "to": {"device": "tv", "port": "in1"}}}]}'

api $PLAN/changes --json '{"id": "choose", "base": 2, "accept": [1]}'
```

Give the amp a second zone, put its two cables back, and ask whether records can play on the patio
during the movie:

```sh
api $PLAN/changes --json '{"id": "patio", "base": 3, "edits": [
  {"op": "replace_device", "name": "amp",
   "device": {"inputs": {"disc": "hdmi", "phono": "rca"}, "outputs": {"out": "hdmi", "z2": "rca"},
              "accepts": ["surround"], "passes": ["vista", "stereo"],
              "zones": {"patio": {"outputs": ["z2"], "inputs": ["phono"]}}}},
  {"op": "add_device", "name": "deck", "device": {"outputs": {"out": "rca"}, "sends": ["stereo"]}},
  {"op": "add_device", "name": "horn", "device": {"inputs": {"in": "rca"}, "accepts": ["stereo"]}},
  {"op": "connect", "name": "needle", "cable": {"carries": ["stereo"],
   "from": {"device": "deck", "port": "out"}, "to": {"device": "amp", "port": "phono"}}},
  {"op": "connect", "name": "garden", "cable": {"carries": ["stereo"],
   "from": {"device": "amp", "port": "z2"}, "to": {"device": "horn", "port": "in"}}},
  {"op": "save_activity", "name": "records", "activity": {"signals": [
    {"from": "deck", "to": "horn", "format": "stereo"}]}}]}'

api $PLAN/changes --json '{"id": "back to the amp", "base": 4, "accept": [2, 3]}'
api $PLAN/together --json '{"activities": ["movie", "records"]}'    # "zones":{"amp":{"patio":"phono"}}
```

## Routes
| Route | What it does |
|-|-|
| `POST /join`, `/login`, `/logout`, `DELETE /me` | Accounts. All but the first two routes need the token |
| `POST /plans`, `GET /plans?cursor=` | Makes a plan, or lists those that you own or install |
| `GET /plans/:id` | Its revision, team, devices, cables, activities and alternatives |
| `DELETE /plans/:id` | Deletes it. Only for the owner |
| `POST /plans/:id/installers` | Lets in `{"name": …}`. Only for the owner |
| `DELETE /plans/:id/installers/:user_id` | The owner removes an installer, or an installer leaves |
| `POST /plans/:id/changes` | Merges a change, and returns its receipt |
| `POST /plans/:id/preview` | Returns the receipt or the refusal that sending the change would get now |
| `GET /plans/:id/changes?after=REVISION` | Who changed what since then. Ask again while `has_more`. Past 32 MB, the oldest have a null `change` and `receipt` |
| `GET /plans/:id/activities`, `…/activities/:name` | Traces all activities, or one |
| `POST /plans/:id/together` | Traces `{"activities": [NAME, …]}` as one activity, to tell whether they can run at the same time. Saves nothing |

**A change** has an `id` that you choose, and `base`, the revision that you last saw. With no signal,
collect your edits in one change, and send it until you get a reply. A repeat gets the first
receipt, or 409 `already_merged` once that has been trimmed from the history. A change can `discard` and
then `accept` alternatives by their ids, and then makes its `edits` in order. Each has an `op` and a `name`:

| `op` | Its other field |
|-|-|
| `add_device`, `replace_device` | `device`: any of `model`, `inputs` and `outputs` (each port's connector, by name), `sends`, `accepts`, `passes`, `converts` (`[{"from": …, "to": …}]`) and `zones` (each zone's `outputs` and, if it can't select them all, its `inputs`, by name) |
| `connect`, which lays a cable or moves it | `cable`: `from` an output, `to` an input, and what it `carries` |
| `save_activity` | `activity`: its `signals`. Each has to arrive in its `format`, unless it has `arrives_as` |
| `remove_device`, `disconnect`, `remove_activity` | |

**A replacement** can also have `"ports": {"inputs": {OLD: NEW}, "outputs": {OLD: NEW}}`, or just one side.
The cable that you saw in an OLD port goes to its NEW one, before any other is placed, even if someone has
since moved it to another port on that side. If the connector differs, or NEW is another output in another
zone, it's unplugged and kept as `unmatched`. To swap two cables, replace a device with itself. To move one to
another zone, use `connect`, which can be in the same change.

To tell what you saw, a plan remembers **the last 100 KB of devices and cables that were changed**, as JSON.
That's about 1,500 moves of a cable with short names, and always includes the latest rewiring. From an older
base, a replacement with `ports` is held with `changed_since_base`, even if nothing would move, when a cable
that's now in the device was laid or changed after that base. It's also held if any cable was, and your change
has already replaced a device at either end of one of this one's cables. Accepting it then goes by where the
cables are.

**A receipt** says whether each edit was `applied` (with any other cables that it `moved` or
`unplugged`), left the plan `unchanged`, or is `held` as an alternative, and why. An acceptance that
overwrites or removes a device or an activity keeps it as an alternative, whose id is `displaced`. Accepting
such a device puts the cables that are still on the same side of it back in the ports that they had, as if
`ports` listed them, though it's shown without any. Unplugged cables stay alternatives, and newer ones count as
unlisted. The receipt also names the activities that the change `breaks` and `fixes`, and has the `traces` that
are new or different.

**A trace** is `working`, with each signal's route, the `inputs` for the main selections that those use and,
if they use any, the inputs for `zones`. Or it's `blocked`, with `faults`: `not_carried` names a
cable, `not_sent`, `not_passed`, `not_converted`, `not_accepted` and `no_such_device` name a device,
`not_selectable` names a zone and an input, `needs_two_inputs` names a device and any `zone`, and
`no_cable` names the devices on each side of a gap.

Rooms may be fed through two matrices, which are devices with zones. If the cables between those carry the
same formats, having too few is `needs_two_inputs` for a zone of the first matrix. With enough, two sources on
one TV are that fault where they have to meet, such as at the zone that feeds the TV, even if there's another
clash too. Both are found for up to 16 cables and 16 rooms.

If the search runs out of steps, the trace is `too_complex`. That can still happen:
- in place of `blocked`, if the cables between two matrices differ, or their zones can't all select the same
  inputs, or the clash isn't simply more sources than there are zones or cables to take them;
- in place of `working`, if one activity sends more than about 12 sources across two matrices. Save them as
  several activities and ask for those together, since each brings its own steps;
- in place of either, if just finding each signal's own route takes most of the steps, as on very long routes or
  through devices with dozens of conversions.

A device may send its own signal beside one that it passes, so a receiver's radio and a record can both be
`working` on one speaker. **Enter a built-in tuner as a device of its own**, with a cable to an input, if it's
to compete with the inputs.

A plan can't tell a sound cable from a picture cable that's too old. So a pulled cable may be blamed on
another that joins the same devices, as `not_carried`, where you'd expect `no_cable`.

NOTES.md has the finer rules and the quotas.

## What's proved, and what's tested
`stet prove --thorough` checks the proofs, and `stet test --thorough --scripts` runs the tests.

The proofs take the store's word for its tables, and cover calls that return. They stop at the functions that
the routes call, so signing in, reading a request and writing JSON are only tested. What they say of a change
is about one that's taken. It's only tested that merging refuses a change just when it's malformed, has a base
that the plan hasn't reached, or passes a quota. Below, a *step* is one of a change's acceptances or edits, and
it's *made* if it's `applied` or `unchanged`.

**Ports.** It's proved that a port never holds two cables, that every cable joins an output and an input with
the same connector, and that the wiring refuses a cable for nothing else.

**Traces.** That a `working` activity works is checked on every call: separate code follows each signal
through the plan that's stored or about to be, and the request fails if it disagrees with the search. It's
proved that this check is always made, for `fixes` and `together` too, and that it accepts just the settings
under which every cable and device handles the format, every selection is on an input that it can select and
that the signal came in by, and no route goes through its own source or destination. The search is only
tested. That includes finding settings whenever there are any, listing just those in use, choosing the best,
blaming the right fault or clash, and finishing within its steps.

**Offline work.** It's proved that your change leaves alone whatever others have left different since your
base. Each edit is made or is kept as an alternative, which stays as it is until a change that saw it accepts
or discards it. What's made is in the saved plan, and the rest is as it was, unless another step altered that
thing, or a cable's device or port. For a replacement, that covers just the device, and its cables are below.
A change lays no cable to a device while its own latest attempt to add or replace that device stands held.
That doesn't protect a cable that's sent in another change, or after an acceptance that got
`no_such_alternative`. It's only tested that a step is held just when it has to be, and with the right
`reason`.

**Losing nothing.** It's proved that each cable stays plugged in between the same devices, or is reported as
`unplugged` and kept as an alternative, unless a step connected or disconnected that very cable. So an accepted
`disconnect` keeps nothing. Each device and activity stays in the plan or is kept as `displaced`, unless an
ordinary edit was applied to it. The list of `moved` cables, the alternatives' numbers, and that nothing else is
kept as `displaced` are only tested, as is that accepting a cable keeps another of its name.

**Replacing a device.** It's proved that when a replacement is made, a cable that was in a listed port at its
base, and is still on that side of the device, is saved in the port that you named or is reported as
`unplugged`. An acceptance does the same for the cables that were recorded with its alternative, or for those
in its listed ports if none were. That leaves out a cable that another step bears on, and takes the plan's
word for how it was wired at an older base. That memory, its use, and what happens once a base is too old are
only tested.

These are proved of a single replacement, but only tested through a whole change and its receipt:
- A listed cable gets its port whenever the connector and the zone allow. An entry whose cable has left means
  the one that's now in its port, and a replacement that's held from an older base records the cables that its
  author saw.
- Any other cable that still fits stays where it is, unless a listed one takes its port. It's unmatched only
  if no port is left for it, counting just the outputs of its own zone. No cable moves to an output in another
  zone. Which free port a cable takes is only tested.
- A device that comes back with the ports that its cables had gets each cable back that its rival left plugged
  in. That an acceptance records those ports is only tested.

**Repeats and the history.** It's proved that a merged change gets an entry with its author, id and receipt,
and that sending that id again changes nothing and gets that receipt or a refusal. Only a new revision adds an
entry. An entry lasts as long as its plan, and is only changed by trimming it once the history is counted as
over 32 MB. Up to the 10,000th, no change is refused for the history's size. The count of bytes, that enough
is trimmed, that an entry has the edits that were sent, which repeats are refused, paging, and repeats through
crashes, disk faults and races are only tested.

**Previews.** It's proved that a preview gets the very receipt or refusal that sending would, unless sending
runs out of time, memory or disk. The compiler checks that it saves nothing. An activity is proved to be in
`breaks` just if it traced as working, is still there, and no longer does. So one that was already
`too_complex` never is, even if it really worked.

**Access.** It's proved for every route that nobody outside a plan's team changes it or its history, and that
an installer can't delete it or change anyone's place on the team but their own. Someone else's plan, and
whether it exists, makes no difference to showing, tracing or previewing a plan. Your list of plans has only
your own teams', and a page of history only that plan's entries. It's only tested that paging and the replies
to writes give nothing away, and that each route passes on the real caller. Timing isn't covered.

Everything else is only tested, including malformed input, the join code, the quotas, opening older data, and
that the built server handles the largest requests and survives a kill. Merging and tracing are also compared
with slow models on small random plans.
