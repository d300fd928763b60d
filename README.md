# Galaxy Marks, Cross Matched

Volunteers have marked galaxies in a patch of sky. Which are new? This page lays their marks over a
reference catalog, takes off the offset that the marks share, matches the clear pairs, and sets
crowds and blends aside for you. It runs in the browser, with no server.

It's written in Stet, whose pages are experimental, and has been tried only in Chromium.

    stet run --watch    # serves it at http://127.0.0.1:8080
    stet test           # runs the tests, for which it needs Node 22.15 or later, and Chromium
    stet prove          # proves the claims

## Using it

1. It opens on an invented field. **Invent a field** makes another, and **Load files** takes yours.
2. Marks are blue and catalog galaxies amber, so they add up to white where they agree. **Blink**
   goes between the two, and the **Remove offset** switch shows them before and after alignment.
3. **Start** goes through the doubtful groups. Pick a reading, or sort the members by hand, and
   **Accept**. Click any galaxy to open it, even one that was matched without asking.
4. **Checks** has the evidence for the offset and for chance matches. There you can enter an offset,
   or change how close a pair must be to match without asking, which starts at 3σ.
5. **Entries** lists the combined catalog, and **Export** saves it as CSV.

Press `?` for the keys. The field and your decisions are kept in the browser.

**Files** are CSV, of up to 20,000 rows each. They need `ra` and `dec`, in degrees or as `12:30:00`
(hours) and `-05:15:00`. They may have `id`, `sigma` (the standard error along each axis) and
`radius` (of the galaxy's light), the last two in arcseconds. One bad row or repeated id refuses the
file, with its line number. So does a field in which a typical mark has over 50 candidates.

**The export** has a row for each entry. `#` lines at the top give the offset, the expected number
of chance matches, and how many groups still await review. Those groups' entries follow the
likeliest reading, and their outcome is `undecided`. A match's `chance_probability` is how often a
misplaced mark comes as close to a catalog galaxy. The file can be loaded as a reference catalog.

## The rules

A partner is *plausible* if it's within 5σ, where σ combines both uncertainties, or if either object
lies inside the other's radius. That's tried with the offset removed and without.

These are proved, for any objects, offset and decisions:

- **The wrap is nowhere special.** Turning two positions about the poles never changes their
  separation, so a pair across 0° is exactly as close as it would be anywhere else (sky.stet).
  The search for partners misses none by that measure (finder.stet).
- **Every input object is in exactly one match, blend or unmatched entry** (ledger.stet).
- **A mark with a plausible partner is never called new,** unless you've decided its group
  (ledger.stet, survey.stet).
- **Nothing doubtful is called known without you.** What the page calls known by itself is one mark
  and one reference, within your limit and alone in their group (ledger.stet).

These are only tested:

- The trigonometry: how large a separation is, and where removing the offset puts a mark. The
  proofs take both as given.
- That neighbors end up in one group, that a mark with nothing near it *is* called new, and that a
  close, lone pair *is* matched.
- Estimating the offset and the chance matches, spotting blends, labeling an entry as a match, a
  blend or unmatched, and ranking a group's readings.
- Reading files, writing the export, saving, and all that the page shows. The page tests read the
  figures, the table, the pictures and the export back against a field that was worked out by hand.

## What it assumes

- The offset is one shift of the whole field, with no rotation or change of scale. It's looked for
  within 60″, or 20 times the marks' typical sigma if that's more. If none stands out from luck, the
  page warns you and removes none, so a shifted mark may then look new. So may one under a wrong
  offset that you've entered.
- The catalog covers all the sky that was marked. "New" only means that it isn't in your file.
- Chance matches are estimated by moving each mark 10 to 20σ and counting how often it still lands
  on a galaxy. The figure covers every mark within your limit of a partner, including those under
  review, and doesn't change with your decisions.
- A decision belongs to a group's exact members. If another offset changes them, it asks again.
- The largest files take a few seconds to match, during which the page doesn't respond.

## The code

It's all in site/src. The rules have no vars or views, and build on each other in this order: `sky`,
`plane`, `source`, `finder`, `offset`, `survey`, `doubt`, `reading`, `ledger`, `chance` and
`combined`. `session`, `review` and `viewing` hold the state, and `app` puts the views together.

It uses Stet's look, data_table, gestures, undo, uploads, icons, dialog, menus, tabs, toasts,
tooltips and shortcuts. From extra/zoomable it takes only the buttons, since the sky is redrawn at
each zoom and has no edges. It leaves extra/panes, since the review panel needs just one width, and
stacks under the sky on a phone.
