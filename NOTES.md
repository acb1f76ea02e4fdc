# Notes

## Open questions
None.

## Rules that must always hold
1. A port never holds two cables in the accepted plan.
2. When I'm told that something works, every link carries the format needed there, and every signal
   arrives under the listed settings. No selection is on two inputs, or on one that it can't select.
3. Replacing a device lists every cable that couldn't be matched to a new port. When my replacement is made
   or `unchanged`, a cable that I saw in a port that its `ports` list, and that was still on that side of
   the device, is in the port that I named or is one of those.
4. A cable that a replacement moves to another output stays in its zone.
5. Work that I did with no signal is never lost, and never overwrites work that I hadn't seen. What
   can't be merged is kept as an alternative.
6. A cable that I laid to my own box never goes into someone else's unless someone chooses that.
7. Accepting an alternative never loses what it replaces. Accepting a rival device, and then the one that
   it displaced, leaves every cable that stayed plugged in where it began.
8. Sending my change again never makes it twice, however old it is.
9. A preview tells me what the change would break, and changes nothing.
10. Only the owner and the installers that they let in can see or change a plan.

## Other rules
These add to those in SPEC.md and README.md.

Merging:
- The first connection to reach the server gets a port. Clocks play no part.
- An edit is held if what it names was added, changed or removed after its base, unless the plan is
  already as it asks. So is a replacement or removal that would move or pull out a cable that was laid
  or moved after its base, whether or not `ports` lists that cable.
- That includes your own other changes, so two changes from one base can conflict.
- Edits are merged one by one. A cable goes by the names of its devices and ports as they are when it's
  merged, even if someone has since replaced the device.
- While a change's latest attempt to add or replace a device, by edit or acceptance, stands held, so is
  each later connection of that change, laid or accepted, with an end on that device. Its reason is
  `device_held`, ahead of any other, and names the `from` device if both are held. A cable that's
  already as asked is `unchanged`. No other held step holds the rest, and other changes are unaffected.
- A box that's accepted after someone has discarded it gets `no_such_alternative`, and isn't held. So
  the cables that are accepted with it go into whichever box has the name.
- A replacement moves its cables at once, so one may take a port that a later edit of the change wants.
- An edit that names a missing device or port is held too. A malformed change gets 400 as a whole.
- An alternative's `reason` is why it was set aside at the time.
- An alternative that's newer than a change's base can't be accepted or discarded by it.
- Accepting an `add_device` whose name is taken replaces that device.
- Whatever an acceptance displaces has the reason `displaced`, including the cables in a connection's way.
  A device or an activity is kept as an `add_device` or a `save_activity`, and is numbered before any cables
  that are unplugged with it. Ordinary edits keep no such alternative.
- A change's id is its author's own, and lasts as long as the plan. Using it for a different change
  gets 409. Every new change makes a revision, even if all of it is held.
- Only its id marks a change as a repeat. An `idempotency-key` header on it is ignored.
- After 5,000 different names, a plan forgets when each was changed. Edits from before that are held.

History:
- As few entries are trimmed as will do, and never the newest. Each keeps its revision, author and time.
- A trimmed change's id gets `already_merged` whatever the edits, with the revision in the message.
- Trimming has no effect on how an old base is merged.
- A receipt has no limit on its size. One of more than about 50 MB can be previewed, but sending it runs
  out of the request's memory and gets 413.

Zones:
- A device has a main selection, and one more for each of its zones. Each is on one input at a time, and
  several may be on the same one.
- A zone hands its input to its own outputs alone, as the device passes or converts it. It can select
  only its `inputs`, or any if that's left out.
- The main selection can take any input. It feeds the outputs that are in no zone, and whatever the
  device itself shows or plays.
- A change gets 400 if a zone has no outputs, has an empty `inputs`, names a port twice or one that its
  device lacks, or shares an output with another zone.
- Zones are merged as part of their device. The order of zones and of their ports means nothing, and
  `"zones": {}` is the same as none. A device is shown with `zones` only if it has some.

A replacement's `ports`:
- If its author saw no cable in an entry's old port, or that cable has left that side of the device, the entry
  means the cable that's now in the port, unless another entry means that one. A cable is known by its name.
- What they saw is the wiring at their base, after their change's earlier steps that were `applied` or
  `unchanged`, as those would have gone there. A held replacement keeps that meaning until it's accepted.
- A listed cable, which is one that an entry means, goes by that entry even if the new device has a port of
  the old name. The others follow the rules below, among the ports that are left.
- Unmatched cables are numbered in the plan's order, listed or not.
- An entry that means no cable does nothing, even if its old port doesn't exist. Its new port is left for the
  others, as is one whose listed cable is unmatched.
- Replacing a device with itself is `unchanged` only if no cable would move or come out. Otherwise it's
  like any replacement, so accepting it keeps the device as `displaced`.
- A change gets 400 if a new port isn't on that side of the new device or is given twice on one side, if
  an old port is given twice or is blank or too long for a name, or if another edit has `ports`.
- The order of entries means nothing, and listing none, or null, is the same as leaving `ports` out. An
  edit is shown with `ports`, and `ports` with a side, only if it lists some.

Wiring and tracing:
- Names are compared exactly, so "HDMI" isn't "hdmi".
- A path can't hold a control character, or "." or ".." between slashes. An activity with such a name
  is only traced along with all the others.
- A cable runs one way, between two different devices, and has the same connector at both ends. An
  adapter is a device.
- An input and an output that share a name are two ports, and each can hold a cable. So a cable that
  also carries sound back is entered as two.
- A replacement keeps the device's name. A cable stays in the port of the same name if its connector
  suits, whatever its zone, and otherwise takes the device's first free port that has its connector.
- A cable that has to leave an output only takes one in the zone of the same name, or in no zone if it
  was in none. If there's no such output it's unmatched, even when another zone has room.
- The cables that a replacement or a removal unplugs become alternatives.
- A source's own signal leaves by any output, with no selection, even down a cable that carries a passed
  signal in the same format. The source may convert it. A destination has to accept the format as it comes
  off the cable.
- Of the settings that work, a trace has one with the fewest links over all its routes, and then the fewest
  conversions over all, as far as the search got within its steps.
- A route may go through a device again by another selection, but never through its own source or
  destination.
- A blocked signal is blamed on the route that comes closest to working: the one with the fewest
  faults, then the fewest missing conversions, then the fewest cables. Clashes play no part in that.
- Asking a zone for an input that it can't select is one fault, `not_selectable`, which is listed before
  any other of that pass through the device.
- Where a blocked signal's routes tie, it takes one that converts it least often.
- A missing conversion is blamed last. If that route's cables could do without one, the faults that
  prevent that are listed, however many there are. A converter isn't asked to pass along a format
  that it converts or makes, so if one of a pair of extenders is wrong, that one is blamed.
- A device that converts nothing, and passes a format, is never blamed for not converting a signal back to
  it. Where it would be, the devices and cables of that route that lost the format are listed instead, even
  a converter that would have had to pass it. A wrong extender is still blamed for its missing conversion.
- One clash of inputs is reported at a time. If some selection's clash is all that prevents the activity,
  such a selection is the one named, unless the steps run out first.
- An activity gets 20,000 steps of search, however many signals it has.
- If the steps run out, a blocked activity may have more faults along its routes than it lists. Those
  of its signals' own devices, and gaps, are always listed.
- Activities that are asked for together may have any number of signals in all, which are traced in the
  order named, with 20,000 steps for each name.
- That takes 1 to 50 different names. Any other list gets 400, as does a name that's blank or too long
  for any activity to have. In a good list, a name that the plan lacks gets 404.

People:
- A server holds many plans. Whoever makes one owns it, and lets installers in by name.
- Installers may choose between alternatives.
- An owner can let in any member without asking them. Others get 404 for a plan.
- Closing an account deletes the plans that it owns. Its changes to other plans stay, without its name.

Older data:
- A plan that was saved with no memory of its wiring can only tell what was seen from that revision on.
- An alternative that was saved with no record of its cables is accepted by where they now are. So such a
  `displaced` device is accepted like any `add_device`.

Quotas, past which the whole request is refused:
- An account owns 20 plans. A plan has 50 installers, 100 devices, 500 cables, 50 activities, 1,000
  alternatives and 1 MB of JSON. Its history has 10,000 changes.
- A change has 1,000 edits, 1,000 choices of each kind and 1 MB, and gets 422 if merging it takes more
  than about a second. An activity has 16 signals.
- A name has 64 bytes, a title or a model 120 characters, and each list of ports, formats or
  conversions 64 entries.
