# Reviews

## 2027-01-07, at f8d6a9f
One bug, and six questions for the owner. All were seen on the built server. The examples start from the
plan in TICKET.md's cases, at revision 1. "The new receiver" is that ticket's, and "the full `ports`" is
`{"inputs": {"phono": "PHONO", "cd": "CD"}, "outputs": {"fl": "L", "fr": "R"}}`.

### Bug: offline `ports` are dropped without warning if someone else entered the same box first
**Input.** Ann replaces `avr` with the new receiver, with no `ports`. That leaves `c1` to `c4` in `CD`,
`PHONO`, `R` and `L`. Bob, who wired it with no signal, then sends from base 1 a replacement of `avr` with
the same receiver and the full `ports`.

**Right answer.** Not `unchanged`. Either his cables go to `PHONO`, `CD`, `L` and `R`, or his edit is held
and kept as an alternative. `avr` and all four cables changed after his base, and the plan isn't wired as he
asks. SPEC.md keeps competing connections as alternatives, and rule 4 says that offline work is never
lost. The ticket says that a cable in a port that he listed is in the one that he named, or is unmatched.

**What it did.** Bob got 200 with `"edits": [{"result": "unchanged"}]`, and there are no alternatives. The
left speaker is still on `R` and the turntable on `CD`, and `records` is `working` with `"avr": "CD"`. He's
also told `unchanged` if Ann's replacement listed `{"inputs": {"phono": "AUX"}}`, and `c1` stays in `AUX`.

NOTES.md says that entries go by where the cables are when the replacement is made, which describes this
answer. It counts as a bug because Bob is told that the plan is as he asked, when none of his four cables is.

### For the owner to decide
NOTES.md or README.md allows each of these, but each could hurt a user.
1. **Should a held replacement's `ports` mean the cables that its author saw?** If Ann's receiver above
   has another `model`, Bob's edit is held. Accepting it is `applied` with nothing `moved`, and all four
   cables stay in the wrong ports. If both send the same swap of `fl` and `fr` from base 1, Bob's is held,
   and accepting it swaps them back, which neither asked for.
2. **Should accepting a `displaced` device put its cables back?** It doesn't. With the new receiver wired
   rightly, accept a held replacement by the old `avr` with `{"outputs": {"L": "fl", "R": "fr"}}`, and then
   the `displaced` receiver. It returns with both pairs of cables crossed. After an accepted swap,
   accepting its `displaced` device is `unchanged`.
3. **Should `ports` cross zones?** This is the open question in NOTES.md. With `fl` and `fr` each in a zone
   of its own, as on a matrix, swapping them unplugs both cables. So does naming `L` and `R` on a new
   receiver that has them in a zone.
4. **Should an offline cable go into a box that its author never saw?** Give `avr` a free input `tape`.
   Ann removes `avr` and adds another box by that name, which also has `tape`. Bob's cable to it, from the
   earlier base, is `applied`. So is a cable that's accepted along with a box that someone has discarded.
5. **Should an accepted `disconnect` keep the cable?** Ann changes what `c1` carries, and Bob's `disconnect`
   of it from base 1 is held. Accepting that leaves no alternative, so her cable is only in the history.
6. **Is `too_complex` acceptable for an activity that works?** Sixteen sources feed a matrix, 16 cables
   join it to a second, and that feeds 16 TVs. Each output is a zone. One activity that sends each source
   to its own TV is `too_complex`, though the same signals work as 16 activities together. Twelve fit.

### What else was tried, with nothing found
- 96,000 random changes from old bases, with `ports`, zones, acceptances and discards, against a model
  written for this review. Each was also previewed and repeated, with 120 kills and restarts among them.
- 500,000 activities on random plans of up to five devices, against trying every setting. All agreed on
  whether it works, and on the fewest cables. Which faults are blamed wasn't compared.
- Malformed `ports` and zones, repeated and misspelled keys, extreme numbers, and odd names in paths.
- A stranger and an installer on each route of a plan, the join code, and a closed account's name reused.
- 32 racing swaps and their repeats, and kills while six callers wrote. No acknowledged change was lost.
- A second server on the same data, which is refused, and a data file cut short. Six times the server
  refused to start. Once, after a kill, it logged the damage and started from the part that was left.
- 100 devices with 64 zones each, 500 cables and 800 signals, a trimmed history, and 1,000 alternatives.
  Nothing that was timed took over half a second.
