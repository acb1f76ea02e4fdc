# Home theater wiring plan

An HTTP service where an owner and installers edit a plan of devices, ports and cables. It merges
rewiring that was done offline, keeps competing connections as alternatives, and traces saved
activities to the inputs that make them work, or to the cable or device that prevents them.

    stet build
    tmp/main    # serves http://127.0.0.1:8080, and saves in data/

`HOST`, `PORT` and `DATA` change those, and `HOSTS` lists the names that it answers to.

## A first plan
This uses curl and python3. Join, and make a plan:

```sh
field() { python3 -c "import json, sys; print(json.load(sys.stdin)['$1'])"; }
URL=http://127.0.0.1:8080
TOKEN=$(curl -s $URL/join --json '{"name": "ann", "password": "a long password"}' | field token)
api() { curl -s -w '\n' -H "Authorization: Bearer $TOKEN" "$@"; }
PLAN=$URL/plans/$(api $URL/plans --json '{"title": "Basement"}' | field id)
```

Wire a player through an amp to a TV, save an activity, and ask how to play it:

```sh
api $PLAN/changes --json '{"id": "first", "base": 0, "edits": [
  {"op": "add_device", "name": "player",
   "device": {"outputs": {"out": "hdmi"}, "sends": ["vista", "surround"]}},
  {"op": "add_device", "name": "amp",
   "device": {"inputs": {"disc": "hdmi"}, "outputs": {"out": "hdmi"},
              "accepts": ["surround"], "passes": ["vista"]}},
  {"op": "add_device", "name": "tv", "device": {"inputs": {"in1": "hdmi"}, "accepts": ["vista"]}},
  {"op": "connect", "name": "short", "cable": {"carries": ["vista", "surround"],
   "from": {"device": "player", "port": "out"}, "to": {"device": "amp", "port": "disc"}}},
  {"op": "connect", "name": "long", "cable": {"carries": ["vista"],
   "from": {"device": "amp", "port": "out"}, "to": {"device": "tv", "port": "in1"}}},
  {"op": "save_activity", "name": "movie", "activity": {"signals": [
    {"from": "player", "to": "tv", "format": "vista"},
    {"from": "player", "to": "amp", "format": "surround"}]}}]}'

api $PLAN/activities/movie    # "status":"working","inputs":{"amp":"disc","tv":"in1"}
```

See what another amp would break. The cable `short` moves to its port `aux`, and `long` is listed as
unplugged:

```sh
api $PLAN/preview --json '{"id": "new amp", "base": 1, "edits": [
  {"op": "replace_device", "name": "amp",
   "device": {"inputs": {"aux": "hdmi"}, "accepts": ["surround"]}}]}'    # "breaks":["movie"]
```

A cable that wants taken ports is kept as an alternative. Accepting it turns its rivals into
alternatives:

```sh
api $PLAN/changes --json '{"id": "direct", "base": 1, "edits": [
  {"op": "connect", "name": "direct", "cable": {"carries": ["vista"],
   "from": {"device": "player", "port": "out"}, "to": {"device": "tv", "port": "in1"}}}]}'

api $PLAN/changes --json '{"id": "choose", "base": 2, "accept": [1]}'
```

## Routes
| Route | What it does |
|-|-|
| `POST /join`, `/login`, `/logout`, `DELETE /me` | Accounts. All but the first two routes need the token |
| `POST /plans`, `GET /plans?cursor=` | Makes a plan, or lists those that you own or install |
| `GET /plans/:id` | Its revision, team, devices, cables, activities and alternatives |
| `DELETE /plans/:id` | Deletes it. Only for the owner |
| `POST /plans/:id/installers` | Lets in `{"name": …}`. Only for the owner |
| `DELETE /plans/:id/installers/:user_id` | The owner removes an installer, or an installer leaves |
| `POST /plans/:id/changes` | Merges a change, and returns its receipt |
| `POST /plans/:id/preview` | Returns the receipt that a new change would get now |
| `GET /plans/:id/changes?after=REVISION` | Who changed what since then. Ask again while `has_more` |
| `GET /plans/:id/activities`, `…/activities/:name` | Traces all activities, or one |

**A change** has an `id` that you choose, and `base`, the revision that you last saw. With no signal,
collect your edits in one change, and send it until you get a reply. It can `discard` and then
`accept` alternatives by their ids, and then makes its `edits` in order. Each has an `op` and a `name`:

| `op` | Its other field |
|-|-|
| `add_device`, `replace_device` | `device`: any of `model`, `inputs` and `outputs` (each port's connector, by name), `sends`, `accepts`, `passes` and `converts` (`[{"from": …, "to": …}]`) |
| `connect`, which lays a cable or moves it | `cable`: `from` an output, `to` an input, and what it `carries` |
| `save_activity` | `activity`: its `signals`. Each has to arrive in its `format`, unless it has `arrives_as` |
| `remove_device`, `disconnect`, `remove_activity` | |

**A receipt** says whether each edit was `applied` (with any other cables that it `moved` or
`unplugged`), left the plan `unchanged`, or is `held` as an alternative, and why. It names the
activities that the change `breaks` and `fixes`, and has the `traces` that are new or different.

**A trace** is `working`, with the `inputs` to select and each signal's route, or `blocked`, with
`faults`: `not_carried` names a cable, `not_sent`, `not_passed`, `not_converted`, `not_accepted`,
`needs_two_inputs` and `no_such_device` name a device, and `no_cable` names the devices on each side
of a gap. If a plan is so tangled that the search runs out of steps, it's `too_complex`.

NOTES.md has the finer rules and the quotas.

## What's proved, and what's tested
Proved for every input:
- A port never holds two cables, and every cable joins an output and an input that exist and have the
  same connector. A cable is refused by the wiring only if it would break one of those.
- Replacing a device leaves each cable either plugged in between the same devices, or listed in that
  edit's outcome. A cable that still fits isn't moved, and one is unmatched only if no port is left for
  it. Putting the outcomes on the receipt is only tested.
- Every edit gets an outcome, and one that's held is among the alternatives. A merge leaves alone each
  device, cable and activity that's marked as changed since its base. The marking is only tested.
- An activity that traced as working before a change, and doesn't after it, is in `breaks`.
- No route lets someone outside a plan's team change it, or an installer delete it or change anyone's
  place on the team but their own. Each new revision is added to the history, which is never rewritten.

Checked on every call: before an activity is reported working, separate code follows each signal and
confirms every cable, device and input setting on its way.

Only tested:
- That working settings are found whenever there are any, and that the faults named are real. Small
  random plans are compared with a model that tries every setting.
- That an applied edit is in the plan, and that accepting an alternative keeps what it displaces.
- That a repeated change is made once, through crashes, disk faults and racing requests.
- That a preview equals the receipt, that strangers can't read a plan, and the quotas.
- That the largest plan is handled by the built server, and survives a kill.
