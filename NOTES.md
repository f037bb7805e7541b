# Notes

## Open questions about the spec
- **What makes a difference "lasting"?** Here, the two machines never agree again. One that heals
  is marked on the timeline, but isn't where the viewer opens. So a difference on the last tick that
  two machines share is lasting, since nothing shows that it healed.
- **Does "all inputs confirmed" cover earlier ticks' inputs too?** Here it means the tick's own.
  Otherwise one lost confirmation would hide the rest of the match. The price is that a guess that
  was never corrected can show as differing results on a later tick, so the viewer says when the
  ticks before a divergence couldn't be compared.
- **Are `1` and `1.0` exactly the same?** Here they aren't: numbers are compared as written, so
  every machine has to print them the same way.
- **What do records look like?** The spec gives no format. README.md defines one.

## Rules that must always hold
1. An ordinary misprediction is never blamed. Only the final version of a tick, with all of its
   inputs confirmed, can count as a divergence.
2. A tick that's missing or unconfirmed on any machine is never shown as agreement, and never makes
   a difference look healed.
3. No difference is too small to see. Values are compared exactly.
4. I'm never sent to debug my simulation when two machines had different inputs, or my netcode when
   they had the same ones.
5. The viewer opens at the first lasting difference: not at one that healed, and not at a later one.
6. Every field that differs from then on is listed, at the tick where it first did.
