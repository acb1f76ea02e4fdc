# Notes

## Open questions
- **Should cables be held if the box that's accepted with them is no longer an alternative?** They aren't.
  If I accept a box and its cables, and someone has meanwhile discarded the box, it gets
  `no_such_alternative` and isn't held. The plan no longer knows what it was, so the cables that I chose
  go into whichever box has the name.
- **Should wrong join codes be slowed down?** They aren't, since no limit was asked for, so a short code
  can be guessed. Nor is there a quota of bytes for an account: whoever has the code can still fill 20
  plans' histories, which is about 700 MB of memory.
- **Should an accepted `disconnect` keep the cable that it pulls out?** It doesn't, since it puts
  nothing in that cable's place, and only devices and activities were asked to be kept when removed.
- **Should a receipt have a limit on its size?** It has none, so one of more than about 50 MB can be
  previewed, but sending it runs out of the request's memory and gets 413. That took 70 replacements in
  one change, each of which moved 35 cables that carry 64 very long formats.

## Rules that must always hold
1. A port never holds two cables in the accepted plan.
2. An activity is reported working only when every link carries the format needed there, with each
   device on the one input that I'm told to select.
3. Replacing a device lists every cable that couldn't be matched to a new port.
4. Work that I did with no signal is never lost, and never overwrites work that I hadn't seen. What
   can't be merged is kept as an alternative.
5. Sending my change again never makes it twice, however old it is.
6. A preview tells me what the change would break, and changes nothing.
7. Only the owner and the installers that they let in can see or change a plan.
8. A cable that I laid to my own box never goes into someone else's unless someone chooses that.
9. Accepting an alternative never loses what it replaces.

## Other rules
Merging:
- The first connection to reach the server gets a port. Clocks play no part.
- An edit is held if what it names was added, changed or removed after its base, unless the plan is
  already as it asks. So is a replacement or removal that would pull out a cable laid after its base.
- That includes your own other changes, so two changes from one base can conflict.
- Edits are merged one by one. A cable goes by the names of its devices and ports as they are when it's
  merged, even if someone has since replaced the device.
- While a change's latest attempt to add or replace a device, by edit or acceptance, stands held, so is
  each later connection of that change, laid or accepted, with an end on that device. Its reason is
  `device_held`, ahead of any other, and names the `from` device if both are held. A cable that's
  already as asked is `unchanged`. No other held step holds the rest, and other changes are unaffected.
- A replacement moves its cables at once, so one may take a port that a later edit of the change wants.
- An edit that names a missing device or port is held too. A malformed change gets 400 as a whole.
- An alternative stays until it's accepted or discarded. Its `reason` is why it was set aside then.
- An alternative that's newer than a change's base can't be accepted or discarded by it.
- Accepting an `add_device` whose name is taken replaces that device.
- What an acceptance displaces becomes an alternative, with the reason `displaced`: the cables in a
  connection's way, or the device or activity that it overwrites or removes. That one is kept as an
  `add_device` or a `save_activity`, and is numbered before any cables that are unplugged with it.
  Ordinary edits keep no such alternative.
- A change's id is its author's own, and lasts as long as the plan. Using it for a different change
  gets 409. Every new change makes a revision, even if all of it is held.
- Only its id marks a change as a repeat. An `idempotency-key` header on it is ignored.
- After 5,000 different names, a plan forgets when each was changed. Edits from before that are held.

History:
- A change is never refused for the history's size. Past 32 MB of JSON, the oldest entries lose their
  `change` and `receipt`, which are then shown as null. As few are trimmed as will do, never the newest.
- A trimmed entry keeps its revision, author and time. Nothing else ever rewrites an entry.
- When its author sends its id again, whatever the edits, they get 409 `already_merged`, with the
  revision in the message. Trimming has no effect on how an old base is merged.
- A preview gets the answer that sending would get: the first receipt for a repeat, and the same 409 for
  a used id or at 10,000 changes. Only running out of time may differ.

Wiring and tracing:
- Names are compared exactly, so "HDMI" isn't "hdmi".
- A path can't hold a control character, or "." or ".." between slashes. An activity with such a name
  is only traced along with all the others.
- A cable runs one way, between two different devices, and has the same connector at both ends. An
  adapter is a device.
- An input and an output that share a name are two ports, and each can hold a cable. So a cable that
  also carries sound back is entered as two.
- A replacement keeps the device's name. A cable stays in the port of the same name if its connector
  suits, and otherwise takes the first free port that has its connector.
- The cables that a replacement or a removal unplugs become alternatives.
- A device is on one input at a time, so an activity that needs two is blocked. A receiver that can
  take picture from one input and sound from another is entered as two devices.
- A device may send its own signal beside one that it passes, even down one cable in one format.
- A device hands its selected input to all of its outputs. A source needs no input for its own signal,
  and may convert it. A destination has to accept the format as it comes off the cable.
- A working signal takes its shortest route that agrees with the others, as far as the search got
  within its steps. A route never comes back through its source.
- A blocked signal is blamed on the route that comes closest to working: the one with the fewest
  faults, then the fewest missing conversions, then the fewest cables. Inputs play no part in that.
- Where routes tie, working or blocked, a signal takes one that converts it least often.
- A missing conversion is blamed last. If that route's cables could do without one, the faults that
  prevent that are listed, however many there are. A converter isn't asked to pass along a format
  that it converts or makes, so if one of a pair of extenders is wrong, that one is blamed.
- One clash of inputs is reported at a time. If some device's clash is all that prevents the activity,
  such a device is the one named, unless the steps run out first.
- An activity gets 20,000 steps of search. One that goes from working to `too_complex` counts as broken.
- If the steps run out, a blocked activity may have more faults along its routes than it lists. Those
  of its signals' own devices, and gaps, are always listed.

People:
- A server holds many plans. Whoever makes one owns it, and lets installers in by name.
- Installers may choose between alternatives. Only letting people in, removing others and deleting the
  plan are kept for the owner.
- If `JOIN_CODE` is set, joining needs exactly that text as `code`. Any other body gets 403 `wrong_code`,
  whether or not the name is taken, and no account is made. Logging in needs no code.
- An empty `JOIN_CODE` stops the server from starting. Without the setting, anyone can join.
- An owner can let in any member without asking them. Others get 404 for a plan.
- Closing an account deletes the plans that it owns. Its changes to other plans stay, without its name.

Quotas, past which the whole request is refused:
- An account owns 20 plans. A plan has 50 installers, 100 devices, 500 cables, 50 activities, 1,000
  alternatives and 1 MB of JSON. Its history has 10,000 changes.
- A change has 1,000 edits, 1,000 choices of each kind and 1 MB, and gets 422 if merging it takes more
  than about a second. An activity has 8 signals.
- A name has 64 bytes, a title or a model 120 characters, and each list of ports, formats or
  conversions 64 entries.
