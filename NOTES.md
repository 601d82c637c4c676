# Notes

## Open questions about the spec
- **What if the line ends before the basket is up?** The spec doesn't say. The line is played again
  from its start, as a groove is, until the basket arrives. A line that would never get there is
  refused.
- **Is a half hold a fifth mark?** The spec names four, and also asks for syncopation, which needs
  a way to leave the beat. So a hold comes in two lengths.
- **Does a near disaster spill anything?** Here it does. The jar goes, and the rest is saved at the
  last moment, so that the example shows a spill and the pull to blame.

## Rules that must always hold
1. The card and the sound agree: each mark, knock and spill is on the same beat in both.
2. Nothing spills unless my rhythm spilled it. The same line always gives the same ascent.
3. Every spill is blamed on one of my pulls: the one that first swung the basket too wide.
4. What has spilled, or was never packed, is not heard.
5. A pull that matches the swing widens it. Staying on the beat all the way up loses the jar, and
   syncopating can save it.
6. The higher the basket, the higher the rope's note and the quicker the swing.
7. The hermit gives thanks for whatever arrives, even an empty basket, and blames nobody.
