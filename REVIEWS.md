# Reviews
The owner has settled the questions in these first two. `-o` no longer replaces a file that isn't a
PNG, and the rest stay as the program answers them.

## 2027-01-07, at d9f1615

### What was tried
- About 13,000 random sets of measurements, from usual to the options' limits, with and without
  `--size` and `--title`. None panicked or took over 8 s.
- About 30 mats, looked at in a separately written model of the mirror. The pictures were whole, in
  proportion and the right way round, and the warning's percentage matched the area that was lost.
- About 60 odd SVGs, and 20 odd titles, such as control characters, accents, dashes and bad UTF-8.
- 18 large drawings, such as 200,000 specks, 100,000 nested groups, and one drawing written out
  2,000 times. The slowest took under 4 s.
- Saving through links, onto the drawing, to a full disk and from four runs at once, a write that's
  cut off, an SVG that's cut short, and piping a mat back in. No file was lost.

### Bugs, worst first
Each SVG below goes inside `<svg xmlns="http://www.w3.org/2000/svg">…</svg>`.

**1. The caption, the ruler and the table can show inside the picture, with no warning.**

    ring.svg:  <circle r="40" fill="none" stroke="#000" stroke-width="4"/>
    mirror-mat ring.svg --mirror cone --diameter 80 -o mat.png

    u.svg:     <path d="M0 0v100h60V0" fill="none" stroke="#000" stroke-width="4"/>
    mirror-mat u.svg -o mat.png

- Right answer: the inside of the ring, and of the U, is bare paper in the mirror. NOTES.md's rule 11
  says so, and its rule on titles only lets the captions be reflected in "the rest of the mirror".
- What happened: both exit with 0 and no warning. In the middle of the ring, the far caption is
  reflected as a loop of lettering about 7 mm across, with two patches of the table beyond the
  paper's edges. With the usual cup on A4, the U has the ruler just inside its right arm, and a
  patch of table about 30 mm wide between its arms.

**2. A `/*` in a style's unquoted `url(…)` drops the rules after it, with no message.** It's rare.

    <style>@font-face{src:url(fonts/*.woff)}.a{fill:#fff}</style>
    <circle r="40"/><circle class="a" r="20"/>

- Right answer: a ring, or a refusal (rules 11 and 12). In CSS, no comment starts inside `url(…)`.
  With `fonts/a.woff`, the program does draw a ring.
- What happened: it exits with 0, and the mat is byte for byte that of a solid disc.

**3. An SVG is refused for something that paints nothing.** Put either of these before
`<circle cx="50" cy="50" r="40"/>`:

    <rect width="100%" height="100%" fill="none"/>
    <text x="1" y="1"><tspan x="1" y="1"></tspan></text>

- Right answer: a mat of the disc. NOTES.md says that what isn't supported "is only refused if it
  reaches a shape that's painted", and README.md that it's refused if it "would change what's seen".
- What happened: both exit with 2. The first says `width '100%' isn't a plain number or px`. The
  second says `text isn't supported: convert it to paths`, though there's no text to see or convert.

**4. A title that has no room is told to try larger paper, where it's smaller paper that works.**

    mirror-mat --mirror cone --diameter 80 --paper a3 --title "Le Petit Café du Marché, 10:30" -o mat.png

- Right answer: advice that works. README.md says that "larger paper makes room".
- What happened: it's refused with "Try a shorter title, larger paper, or a smaller --size". The same
  command makes a mat on A4, and is refused on A3, tabloid and 450x300. It works again on 600x400.

### For the owner to decide
README.md or NOTES.md names each of these, so they aren't bugs, but each could hurt a user.

- **Should a title that the ticket allows ever be refused?** It's NOTES.md's first open question, and
  it doesn't take odd measurements. The flower on an 80 mm cone refuses the title above on A4, letter
  and A3.
- **Should there be a note when a stroke's flat ends are made round?** Flat is SVG's default. On
  `<rect width="100" height="100"/>`, the white cross
  `<path d="M20 50h60M50 20v60" stroke="#fff" stroke-width="40"/>` becomes a clover that cuts the
  square into four corners, and nothing is said.
- **Should there be one when a stroke is stretched unevenly?** With `stroke-width="2"` and
  `transform="scale(1 10)"`, an L's foot should be ten times as thick as its stem. They come out alike.
- **Should there be one for paint that's off the SVG's page?** With `viewBox="0 0 100 100"`, a
  forgotten square at x = 900 is drawn, and shrinks an 80-unit disc from 40 mm to 5 mm. The only sign
  is "The picture will look 56 x 6 mm".
- **Should `<rect width="100%" height="100%" fill="white"/>` be accepted?** It's a usual way to write
  a white background, which README.md says doesn't count, but it's refused for its units.

## 2027-01-07, at 94aad8e
A second look at the same code, where the review above didn't look. Its findings aren't repeated.

### What was tried
- 1,152 random SVGs, with every path command, chained transforms and both fill rules, on random
  mirrors, papers and dpi. Each PNG was decoded separately, and compared at 30,000 points with a
  separately written SVG painter and mirror. None differed by more than 1/400 of the picture plus
  2.5 pixels. Another 189 sat far from the mirror's middle, and weren't compared.
- 3,000 everyday set-ups, changing just the paper or `--size`. Larger paper never lost a mat or made
  its picture much smaller. In 400 more, the warning's percentage agreed to within 1 across three
  dpi, typed or SVG.
- 500 curves and shapes with points repeated, `-0`, a byte-order mark and CR LF. No mat changed.
- About 90 odd SVGs, mostly styles and editors' habits, judged by the standard with no browser.
- 11 large drawings, such as halftones, pixel art, and 2,000 lines that meet on a cone's tip. Apart
  from bug 1, the slowest took 14 s, for 2,000 hidden `use`s of a group of 5,000 paths.
- The drawing as the output through `/dev/stdin`, `/dev/stdout` and a hard link. It was never lost.

### Bugs, worst first
None of these makes a usual mat wrong. Each SVG goes inside `<svg>…</svg>`.

**1. An SVG whose parts each bring their own `<style>` takes minutes.** A pattern that's made by
pasting an exported icon many times is like that. This one is 2 MB:

    style = '<style>.a{fill:#000;stroke:none;stroke-width:2}</style>'
    icon = style + '<path class="a" d="M0 0h5v5z"/>' * 10
    print('<svg>' + ''.join(f'<g transform="translate({i % 70 * 10} {i // 70 * 10})">{icon}</g>'
                            for i in range(5000)) + '</svg>')

- Right answer: a mat in a second or so. With the `<style>` written once, the very same mat takes 0.4 s.
- What happened: it took 136 s, with nothing printed meanwhile. 2,000 icons took 24 s, and 1,000 took 6 s.

**2. A fill that paints nothing still counts toward the picture's size.**

    <circle r="40"/><path d="M400 0h60v60v-60z"/>

- Right answer: the mat of the disc alone, which looks 40 x 40 mm. README.md says that the picture is
  "the box around the dark paint", and NOTES.md that a fill whose outlines only go back over each
  other "paints nothing". The program agrees elsewhere: that path alone gets "nothing is drawn".
- What happened: it exits with 0, and the picture "will look 56 x 11 mm". The disc is under a third
  of its size, and off to one side. With `M400 0h60z` for the path, the mat is right.

**3. A solid stroke or fill is refused as dashed or see-through.**

    <circle r="40"/><path d="M0 0h9" stroke="#000" stroke-dasharray="10 0"/>
    <circle r="40"/><path d="M0 0h9" stroke="#000" stroke-dasharray="null"/>
    <circle r="40" fill-opacity="null"/>

- Right answer: a mat of the disc, since README.md only refuses what "would change what's seen".
  Dashes with gaps of 0 are a solid line, and SVG ignores an invalid value such as `null`.
- What happened: each exits with 2. The first two say that the value "makes dashes", which it doesn't.

### For the owner to decide
README.md or NOTES.md allows each of these, so they aren't bugs, but each could hurt a user.

- **Should `-o` replace a file that isn't a PNG?** `mirror-mat -o logo.svg`, typed in the belief that
  it makes a mat of the logo, replaces the logo with the cat's mat, and exits with 0.
- **Should white paint beside the dark get a note?** A logo for a dark wall may have a dark mark and
  white lettering beside it. `<circle r="40"/><path d="M50-20h60v40h-60z" fill="#fff"/>` gives the
  disc's mat and no note, since the page is taken to be white. Rule 14 is about just this loss.
- **Should a stray point be drawn?** In `<circle r="40"/><path d="M400 0z" stroke="#000"/>`, the path
  can't be seen, since SVG's ends are flat. Here they're round, so it counts as a dot, and the disc
  shrinks from 40 mm to 10 mm.
- **Should a taller mirror refuse a narrow drawing that fits?** Take `pen 3` and
  `line 0 0  0 100  15 100`, with `--diameter 100`. At `--height 250` it looks 5 x 27 mm. At 280 it's
  refused, as "the mirror doesn't show enough of the paper", yet `--size 25` makes a whole mat. The
  rule on "a tenth" goes by the picture's width alone, and the message doesn't mention `--size`.
- **Should `preserveAspectRatio="none"` get a note?** With `width="300" height="100"` and
  `viewBox="-50 -50 100 100"`, a circle is seen three times as wide as it's high. Its mat is round.
- **Should an SVG that declares another encoding be read?** One with `encoding="iso-8859-1"` and
  `<title>Café</title>` is refused as "it isn't UTF-8 text", with no line, though titles are skipped.
