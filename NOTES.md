# Notes

## Open questions
- **Does a server hold one plan, or many?** It holds many. Whoever makes a plan owns it, and lets
  installers in by name.
- **May an installer choose between alternatives?** Yes. Only letting people in, removing others and
  deleting the plan are kept for the owner.
- **Can a device take picture from one input and sound from another?** No. A device is on one input
  at a time, so an activity that needs two is reported as blocked. A receiver that can do both has
  to be entered as two devices.

## Rules that must always hold
1. A port never holds two cables in the accepted plan.
2. An activity is reported working only when every link carries the format needed there, with each
   device on the one input that I'm told to select.
3. Replacing a device lists every cable that couldn't be matched to a new port.
4. Work that I did with no signal is never lost, and never overwrites work that I hadn't seen. What
   can't be merged is kept as an alternative.
5. Sending my change again doesn't make it twice.
6. A preview tells me what the change would break, and changes nothing.
7. Only the owner and the installers that they let in can see or change a plan.
