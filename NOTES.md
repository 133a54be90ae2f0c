# Notes

## Open questions about the spec
None.

## Rules that must always hold
1. With the cup on its circle and my eye where I said, I see my drawing, in proportion and the
   right way round.
2. The SIMD code lands every sight line exactly where the plain version lands it, and a mat has just
   the pixels that it would have if every one of its sight lines were traced.
3. A sight line that misses the mirror, or never reaches the paper, leaves no mark.
4. A stroke has no holes or breaks where the mirror stretches it, short of README.md's limit on
   pinholes.
5. Printed at the size that it states, the mat's circle is as wide as my cup's base.
6. Nothing that I can see in my drawing is lost without my being told, whether it's left off the mat,
   dropped from my SVG, or lost because of its colour.
7. A mistake in my drawing or my measurements gets a message, and never costs me a file. A file that
   has something other than a PNG in it is never replaced.
8. Writing a point of a curve or a shape twice in a row never changes my mat.
9. A curve goes through my points in order, with no loop, hook or spur between one and the next.
10. If the captions, the ruler or the table will show inside my picture, I'm warned.
11. In the mirror, my SVG is solid ink wherever its topmost paint is dark, short of the limit on
    pinholes, and bare paper everywhere else. An edge may be out by 1/400 of the picture. Only the two
    warnings excuse a mat from this: that some of the drawing misses the mirror or the paper, and
    that the captions, the ruler or the table will show. The notes on colours don't.
12. No file or address that an SVG names is ever opened.
13. A saved mat has my whole title, with no character dropped or cut off.

## Other rules
- "Several million sight lines" is a rough size, and not a least number. No blank line is traced
  just to keep the count up.
- A cone's flat top may be narrower or wider than its base.
- The cup stands in the middle of the mat.
- Only the mirror's side reflects. A line into a cup's mouth is a miss.
- The picture stays 12 mm from the paper's edges. Ink that would land in a margin counts as left off.
- Ink counts as left off if it's within about 1/700 of the picture of a sight line that misses the
  mirror or the paper, so there can be a warning for a stroke that only just clears an edge. Lines
  within 0.001 mm of a cone's tip don't count. The warning never says less than 1%.
- For clutter, the paper is taken to end at its stated size, and a cup's mouth is off the mirror.
- The circle's line is just inside the base's radius, so a well-placed cup hides it.
- The picture is centred from left to right, and the program chooses how high it sits.
- At its middle, the picture's height looks right for its width to within 1%. Its size is measured
  as if it were as far from the eye as the mirror's middle, leaving out any part of the mirror
  that's too far above the eye to show the table.
- Without `--size`, the picture is at most 85% as wide as the mirror's base. If it only fits at under
  about a tenth of that, the mat is refused.
- Without `--size`, a picture moves about a sixteenth of its size off a cone's tip, and shrinks, if
  the tip's ring would leave the paper. A flat top under about 0.04 mm across isn't avoided, and ink
  on it gets the warning.
- With `--size`, the mat is refused if none of the drawing lands.
- A pen that's thinner than 1/400 of the picture is widened to that.
- The closer that a curve's points come to turning straight back, the tighter it turns, so a very
  sharp turn can look pointed.
- Points in a row that are only part of a curve may bow at the row's ends, to meet the rest smoothly.
- The two points that a curve needs, and a shape's three, are counted as written, repeats and all.
- A repeated point in a `line` is kept, and can change a pixel at the stroke's edge.
- A drawing is UTF-8 text, whose lines end in LF, CR LF or CR. That goes for an SVG too.
- A typed drawing's numbers are within a billion of 0, and a width or a radius is at least a millionth.
- The mirror's base and height, the eye's height and `--size` are each at least 5 mm.
- An eye that's within 1 mm of the mirror, across or above, counts as inside it, and is refused.
- A named paper size lies with its long edge toward the viewer. For the other way, give `210x297`.
- A file begins as a PNG does if it has all eight bytes of the signature. That's checked through any
  link, just before the mat is saved, so what another program writes in that moment can be lost.
- `/dev/stdout`, `/dev/stderr` and their names in `/dev/fd` and `/proc/self/fd` count as devices,
  even if the shell has sent them to a file.
- Messages go to standard error.

### Titles
- A title's lengths are measured to the edges of its ink, so a narrow first letter starts at 15 mm too.
- A letter and an accent that's typed after it count as one character, so `é` can be written either way.
- Only plain spaces are dropped from a title's ends. A tab or a no-break space can't be printed.
- Whatever follows `--title` is the title, even if it starts with a dash.
- A title shows in the picture if its ink is reflected within about 1/800 of the box around the
  drawing, even where that's blank. It may be reflected in the rest of the mirror, as the captions are.
- A mistake in a title is reported before any in the drawing. A title that has no room is only
  reported if the mat could be made without it.

### SVG
- An outline that's all on one line, or only goes back over itself, has no fill, even in a path whose
  other outlines paint.
- A spur on an outline that paints still counts toward the size, as in `M0 0h9v9h400h-400H0z`. So do
  two outlines that cancel each other, in a path that has other paint.
- Where two light hairlines run within 1/400 of the picture, the dark sliver between them wins.
- A fill whose outlines only go back over each other paints nothing, so it isn't one of the dark
  colours, and earns no advice to use a darker one. A light one still gets the note on light colours.
- `currentColor` counts as the dark colour that `color` gives, and `color="currentColor"` keeps the
  parent's, so inside a light `color` it's refused.
- An SVG is taken to be seen on a white page, so white paint beside the dark gets no note.
- `preserveAspectRatio` is ignored. A `background` that isn't white is refused.
- Light paint covers 1/50,000 of the picture beyond a curved outline, so the same curve drawn two
  ways leaves no dark rim.
- Something that isn't supported is only refused if it reaches a shape that's painted, so dashes on
  a shape with no stroke are fine. A script, an animation, or a rule with another kind of selector
  that could affect a shape, is refused wherever it is.
- A shape paints nothing if its paint is `none` or wholly see-through, its stroke's width or its own
  size is 0 in any unit, or it's a `line` with no stroke. Its path data and its own `transform` may
  then be broken. Markers and filters can still paint, so they're refused.
- White space is Unicode's, no-break spaces included. It counts as underlined if a line under, over or
  through text is set on it, around it or in any `<style>`.
- A refusal names the line on which the attribute or the declaration is written, even if it's inherited.
- In a style, an address that isn't in quotes runs to its first `)` that isn't escaped, as in a browser.
- `transform` is read as an attribute, and refused in a style. A link (`a`) counts as a group.
- `rgb(…)` is rounded to whole numbers from 0 to 255 before it's judged, so 50% grey is paper.
- A doctype's own entities are expanded if they're plain text, as Illustrator's are. They're refused
  if they hold markup or each other, or make the file over a hundred times as long.
