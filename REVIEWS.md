# Reviews
Both bugs below have since been fixed, as have the faults in questions 1, 2, 7 and 10. The owner settled the
other questions as built.

## 2027-01-07, at f8d6a9f
One bug, and six questions for the owner. All were seen on the built server. The examples start from the
plan in TICKET.md's cases, at revision 1. "The new receiver" is that ticket's, and "the full `ports`" is
`{"inputs": {"phono": "PHONO", "cd": "CD"}, "outputs": {"fl": "L", "fr": "R"}}`.

### Bug: offline `ports` are dropped without warning if someone else entered the same box first
**Input.** Ann replaces `avr` with the new receiver, with no `ports`. That leaves `c1` to `c4` in `CD`,
`PHONO`, `R` and `L`. Bob, who wired it with no signal, then sends from base 1 a replacement of `avr` with
the same receiver and the full `ports`.

**Right answer.** Not `unchanged`. Either his cables go to `PHONO`, `CD`, `L` and `R`, or his edit is held
and kept as an alternative. `avr` and all four cables changed after his base, and the plan isn't wired as he
asks. SPEC.md keeps competing connections as alternatives, and rule 4 says that offline work is never
lost. The ticket says that a cable in a port that he listed is in the one that he named, or is unmatched.

**What it did.** Bob got 200 with `"edits": [{"result": "unchanged"}]`, and there are no alternatives. The
left speaker is still on `R` and the turntable on `CD`, and `records` is `working` with `"avr": "CD"`. He's
also told `unchanged` if Ann's replacement listed `{"inputs": {"phono": "AUX"}}`, and `c1` stays in `AUX`.

NOTES.md says that entries go by where the cables are when the replacement is made, which describes this
answer. It counts as a bug because Bob is told that the plan is as he asked, when none of his four cables is.

### For the owner to decide
NOTES.md or README.md allows each of these, but each could hurt a user.
1. **Should a held replacement's `ports` mean the cables that its author saw?** If Ann's receiver above
   has another `model`, Bob's edit is held. Accepting it is `applied` with nothing `moved`, and all four
   cables stay in the wrong ports. If both send the same swap of `fl` and `fr` from base 1, Bob's is held,
   and accepting it swaps them back, which neither asked for.
2. **Should accepting a `displaced` device put its cables back?** It doesn't. With the new receiver wired
   rightly, accept a held replacement by the old `avr` with `{"outputs": {"L": "fl", "R": "fr"}}`, and then
   the `displaced` receiver. It returns with both pairs of cables crossed. After an accepted swap,
   accepting its `displaced` device is `unchanged`.
3. **Should `ports` cross zones?** This is the open question in NOTES.md. With `fl` and `fr` each in a zone
   of its own, as on a matrix, swapping them unplugs both cables. So does naming `L` and `R` on a new
   receiver that has them in a zone.
4. **Should an offline cable go into a box that its author never saw?** Give `avr` a free input `tape`.
   Ann removes `avr` and adds another box by that name, which also has `tape`. Bob's cable to it, from the
   earlier base, is `applied`. So is a cable that's accepted along with a box that someone has discarded.
5. **Should an accepted `disconnect` keep the cable?** Ann changes what `c1` carries, and Bob's `disconnect`
   of it from base 1 is held. Accepting that leaves no alternative, so her cable is only in the history.
6. **Is `too_complex` acceptable for an activity that works?** Sixteen sources feed a matrix, 16 cables
   join it to a second, and that feeds 16 TVs. Each output is a zone. One activity that sends each source
   to its own TV is `too_complex`, though the same signals work as 16 activities together. Twelve fit.

### What else was tried, with nothing found
- 96,000 random changes from old bases, with `ports`, zones, acceptances and discards, against a model
  written for this review. Each was also previewed and repeated, with 120 kills and restarts among them.
- 500,000 activities on random plans of up to five devices, against trying every setting. All agreed on
  whether it works, and on the fewest cables. Which faults are blamed wasn't compared.
- Malformed `ports` and zones, repeated and misspelled keys, extreme numbers, and odd names in paths.
- A stranger and an installer on each route of a plan, the join code, and a closed account's name reused.
- 32 racing swaps and their repeats, and kills while six callers wrote. No acknowledged change was lost.
- A second server on the same data, which is refused, and a data file cut short. Six times the server
  refused to start. Once, after a kill, it logged the damage and started from the part that was left.
- 100 devices with 64 zones each, 500 cables and 800 signals, a trimmed history, and 1,000 alternatives.
  Nothing that was timed took over half a second.

## 2027-01-07, at bba854b
A second review of the same code, which looked at blame, ties, long histories and old data. One more bug,
and five more questions for the owner. All were seen on the built server. Each example starts from an empty
plan, and all its ports have the same connector.

### Bug: a picture is converted down and up again, though another input needs no conversion
**Input.**
- `player` has the outputs `o1` and `o2`, sends `vista` and `surround`, and converts `vista` to `flat`.
- `avr` has the inputs `i1` and `i2` and the output `out`. It accepts `surround`, passes `vista`, and
  converts `flat` to `vista`. `tv` has the input `in`, and accepts `vista`.
- The cables are laid in this order. `old` runs from `o1` to `i1`, and carries `flat` and `surround`. `new`
  runs from `o2` to `i2`, and carries `vista` and `surround`. `screen` carries `vista` from `avr` to `tv`.
- `movie` sends `vista` from `player` to `tv`, and `surround` from `player` to `avr`.

**Right answer.** `working` with `"avr": "i2"`, and both signals on `new`. Each route is as long by either
input, and by `i2` nothing is converted. NOTES.md says, "Where routes tie, working or blocked, a signal takes
one that converts it least often."

**What it did.** `working` with `"avr": "i1"`. The picture goes down `old` as `flat`, and `avr` converts it
back. The picture alone gets `i2`, and so does `movie` if `new` is laid first. Asking for the two signals as
activities `together` also gets `i1`.

A build from before zones also answers `i1`, so rule 11 and the rule on ties disagree about this plan. It
happens with zones too: give `avr` a spare output in a zone, and list the sound before the picture.

### For the owner to decide
NOTES.md or README.md allows each of these, but each could hurt a user. The numbers go on from those above.

7. **Should a working device be blamed for an old receiver that can convert?** A player sends `vista`
   through `avr` and a splitter to a TV. `avr` passes only `flat`, and its cable to the splitter carries only
   `flat`. The splitter, the TV and the other cables handle both. `avr` and that cable are rightly blamed.
   But if `avr` also converts `vista` to `flat`, the only fault is `not_converted` at the splitter, so neither
   old part is named. That follows the rule that NOTES.md has for pairs of extenders.
8. **Can the radio and a record play on one speaker at once?** `avr` sends `stereo` from its tuner, and
   passes it from `deck`. `radio` and `records` each send it to the same speaker, by the same cable.
   `together` says that they're `working`. The rule that allows it was settled before there was `together`.
9. **Should someone else's work get my whole offline change refused?** With 49 activities, Ann saves one
   more. From the base before that, Bob sends a device, a cable and an activity. He gets 409 `plan_full`,
   and none of the three is made or kept as an alternative, though they fitted the plan that he saw.
10. **Is `too_complex` acceptable with only five cables between two matrices?** Each output is a zone. Six
    activities together each send a source of their own across to a TV of their own, so they're one cable
    short. That's `too_complex`, which doesn't tell the installer to lay another. So are five, if two want
    the same TV. README.md says that this takes "many cables". With four cables and one activity fewer,
    both are `blocked`.
11. **Should a pulled cable be blamed on a zone?** A power amp has a zone for each of `l` and `r`, which
    can select only its own input. With no cable from the preamp to `r`, the right speaker's only fault is
    `not_selectable`, for the zone `r` and the input `l`. README.md warns only of `not_carried` here.

### What else was tried, with nothing found
- 30,000 signals on random plans of up to 12 devices and 7 formats, with zones, against a model of blame
  written for this review. Five were `too_complex`. Where blame avoided a missing conversion, as it did for
  291, the model checked only that mending the listed faults would give a route.
- 3,890 working activities of two or three signals, against each signal's other routes. None showed the
  bug above, which was found by reading the code.
- 12,000 activities on plans of up to 80 devices with no zones, against a build of d76f25a. Every answer was
  the same. A history that that build had filled opened, repeated its receipts, took changes and was trimmed.
- The 10,001st change, paging through 10,000, and closing an account that owns 20 such plans. They were gone
  within two seconds. Old bases just before and after a plan forgets its 5,000 names, with restarts.
- Repeats of 1 MB changes, and of 40 MB receipts after a kill. One of 62 MB gets 413, as NOTES.md says.
- Filling the memory until writes got 507, then a kill. Nothing was lost, and deleting a plan made room.
- Paging through 120 plans across leaving one and a restart, a stranger with that cursor, idempotency keys
  on making a plan and letting someone in, and README.md's walk-through.
- Twelve callers who each sent or previewed 600 replacements of a device with 128 cables. Sending got 422,
  previews took up to 13 seconds, and another user's writes waited under 1.5 seconds.
