# Notes

## Open questions about the spec
- Does "cone" include a tapered cup? Most café cups are one, so it's taken to: a cone may have a
  flat top, narrower or wider than its base.
- Is the cup always in the middle of the mat? It's taken to be, although a cylinder's ink lies
  mostly on the viewer's side, and a cup set further back would leave room for a taller picture.

## Rules that must always hold
1. With the cup on its circle and my eye where I said, I see my drawing, the right way round.
2. The SIMD code lands every sight line exactly where the plain version lands it.
3. A sight line that misses the mirror, or never reaches the paper, leaves no mark.
4. A stroke has no holes or breaks where the mirror stretches it.
5. Printed at the size that it states, the mat's circle is as wide as my cup's base.
6. If part of my drawing is left off the mat, I'm told.
7. A mistake in my drawing or my measurements gets a message, and never costs me a file.
