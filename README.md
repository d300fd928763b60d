# Galaxy Marks, Cross Matched

Volunteers have marked galaxies in a patch of sky, and you want to know which are new. This page
lays their marks over a reference catalog, takes off the offset that the marks share, matches the
clear pairs, and sets the doubtful ones aside for you to settle. It exports a combined catalog, with
an estimate of how many matches are luck. It runs in the browser, with no server.

## How to use it

It's written in Stet, whose pages are experimental, and it has been tried only in Chromium. Run
`stet run --watch`, and open http://127.0.0.1:8080.

### An example

Save these marks as marks.csv:

```
ra,dec
23:59:50.2,+00:00:00
00:00:00.2,+00:02:00
00:00:10.2,+00:00:00
23:59:59.0,+00:00:30
```

Save this catalog as catalog.csv:

```
id,ra,dec
A,23:59:50,+00:00:00
B,00:00:00,+00:02:00
C,00:00:10,+00:00:00
D,00:00:00,-00:02:00
```

1. Press **Load files**, and give it the two files with **Choose marks…** and **Choose catalog…**.
   Leave the sigmas that it offers, which are 1″ and 0.3″, and press **Match them**.
2. The page says "This field has 1 new galaxy." It counts 0 to review, 3 matched and 1 not marked.
3. Press **Checks**. The offset is "3.00″ E, 0.00″ N, give or take 0.60″, from 3 pairs."
4. Press **Export**, which saves this as combined-catalog.csv. The fourth mark, M4, is the new
   galaxy. A row that has a minus sign in it is quoted.

```
# offset = measured
# offset_removed_east_arcsec = 3.000
# offset_removed_north_arcsec = 0.000
# match_limit_sigma = 3.0
# expected_chance_matches = 0.00
# groups_awaiting_review = 0
id,ra,dec,sigma_arcsec,radius_arcsec,entry,outcome,decided,marks,references,separation_arcsec,separation_sigma,chance_probability
G00001,359.9583333,0.0000000,0.291,0.000,match,known,automatic,M1,A,0.000,0.00,0.00017
G00002,0.0000000,0.0333333,0.291,0.000,match,known,automatic,M2,B,0.000,0.00,0.00017
G00003,0.0416667,0.0000000,0.291,0.000,match,known,automatic,M3,C,0.000,0.00,0.00017
G00004,359.9950000,0.0083333,1.167,0.000,unmatched,new,automatic,M4,,,,
"G00008","0.0000000","-0.0333333","0.300","0.000","unmatched","unmarked","automatic","","D","","",""
```

### A field with doubts

The page first opens on an invented field that has some, and **Invent a field** makes others.

- **Sky** draws marks in blue and catalog galaxies in amber, which add up to white where they agree.
  **Blink** goes between the two, and **Remove offset** shows them before and after alignment.
- **Start** goes through the doubtful groups. Pick a reading, or sort the members by hand, and press
  **Accept**. You can click any galaxy to open it, even one that was matched without asking.
- **Checks** has the evidence, and lets you enter an offset. There you also set *your limit* for a
  match, which starts at 3σ, and how many volunteers a new galaxy needs. That starts at 2, and can
  be from 1 to 100.
- **Entries** lists the combined catalog, and `?` lists the keys.

## The rules

### What must always hold

- Objects on either side of the point where sky longitude wraps are treated as neighbors.
- Every input object appears in exactly one match, blend or unmatched entry.
- A mark with a plausible reference partner is never automatically called new, or unconfirmed.
- If the marks name their volunteers, no entry is new unless as many different ones as you need
  marked it, even if you settled it.
- A double click gives a volunteer no more weight than one click, wherever it's put, except in the
  offset and groups that are kept for older saved work.
- Nothing is automatically called new in a field that's flagged as turned or stretched, and under 1
  in 100 sound fields are flagged.
- Saved work still opens, and a group that you've settled stays settled for as long as its members
  are the same, unless your change of offset withdraws the decision.

### Files

Both files are CSV, with up to 20,000 marks and 40,000 catalog rows, and up to 50 MB each. They need
`ra` and `dec`, in degrees or as `12:30:00` (hours) and `-05:15:00`. They may have `id`, `sigma`
(the standard error along each axis) and `radius` (of the galaxy's light), the last two in
arcseconds. Marks may have `volunteer`, or else `user_name`, whose names are trimmed, compared
exactly and never blank. Other columns are ignored. A row with no id is named for its place, as `M2`
or `R2`, or as `M2_2` if that's taken.

One bad row refuses a file, with its line number. So does an id that's used twice, or a column
that's read and has its heading twice, ignoring capitals. A field is refused if the average mark
could be over 50 objects, counting itself. For this, volunteers' marks count as the most clicks that
any one of them made, repeats included, or as one for each hundred if that's more.

### Which marks count

Two objects *could be one* if they're within 5σ, where σ combines both uncertainties, or if either
lies inside the other's radius.

A mark is a *repeat* if the same named volunteer has an earlier mark in the file, not itself a
repeat, within half the smaller of their sigmas. The first such mark stands for both, and Checks
says how many repeats there are. A repeat is listed among its entry's marks, but counts for nothing,
so the rules below go by the other marks unless they name it.

The exception is work that was saved before the page knew of repeats. If leaving them out would
change the members of a group that you had settled, that field *keeps its old groups*: repeats count
as any mark does in its offset and in who is grouped with whom. Checks says so, and has a button
that leaves them out, which counts as a change of offset.

All the marks that a chain of "could be one" joins are a *consensus* if different named volunteers
made them, and each is within 4 of its own sigmas of their mean, weighted by 1/σ². Any mark that
joins no other is a consensus by itself. A consensus counts as one mark at that mean, with that
mean's sigma.

### The offset

The offset is one shift of the whole field. It's looked for within 60″, or 20 times the typical
sigma of single marks if that's more, and is measured as well as any up to 2σ beyond that. Each
galaxy has one say: a consensus votes at its mean, and of other marks that could be one, only the
most precise votes. On a deep catalog, only the most precise in each part of the field vote. If no
offset stands out from luck, even without the roughest pairs, or if its pairs may be cut off, the
page warns you and removes none.

Removing the offset adds its error, once, to that of a mark or a mean. An offset that you enter is
taken to have the measured one's error, or else none.

A field is *flagged* if the pairs in that same reach, or round an offset that you enter, show a turn
or a stretch that luck wouldn't give, and that moves the outermost mark, about the marks' middle, by
over twice the typical sigma of single marks. The page says which it is and how large, along its own
direction if a stretch has just one. It still removes only a shift, and entering an offset doesn't
end the flag.

### Groups

A mark's *partners* are the catalog galaxies that it could be once the offset is removed. Only if
there are none is it tried where it was put. Its *neighbors* are its partners and the marks that it
could be. A repeat's neighbors are just its earlier mark and, if that has no partner, its own
partners. Two catalog galaxies are never neighbors. A *group* is all that a chain of neighbors
joins.

The page decides three kinds of group by itself, and sets every other aside for review.

1. A catalog galaxy by itself is **not marked**.
2. One consensus and one catalog galaxy are **known**, if they're within your limit once the offset
   is removed. One volunteer is enough. A single mark that fits only unshifted is never so close.
3. A consensus by itself is **unconfirmed** if volunteers are named and it has too few, and then has
   a faint dashed ring on the sky. Otherwise it's **new**, unless it *waits* for review, with the
   first of these reasons:
   - The field is flagged.
   - No offset has been measured or entered. Entering any will do, even 0 and 0.
   - It's outside the catalog's *outline* once the offset is removed, and the page says how many
     wait for that. The outline is the line that a band stretched round all the galaxies would take,
     and what's on it, to 0.003″, is inside. A catalog whose galaxies are in a line, as one or two
     are, has no inside. One that doesn't fit in half the sky has no outside.

### Review

A *reading* divides a group into galaxies. If the group looks like one galaxy that was recorded
twice, that's the first reading. Otherwise each galaxy takes each volunteer's nearest mark that
could be it. Catalog galaxies go first, the marks left over start new ones, and a consensus goes
whole. Marks that name nobody count as one person's, and are paired off in the way that fits best
overall.

A repeat goes with its earlier mark, unless you sort it elsewhere. Where only a repeat joins the
parts of a group, each part is first read as it would be by itself. The other readings vary one part
at a time, up to a dozen readings, and the last makes one galaxy of them all. What you've sorted by
hand stays among its group's readings until the page is reloaded.

A decision belongs to a group's exact members. If another offset changes them, the page asks again,
and the old decision comes back with the old members. But a change of offset *withdraws* a decision
for good if it brings what you called new or unconfirmed within your limit of a catalog galaxy,
where it wasn't just before. That goes by each mark, and by the weighted mean of an entry's
volunteers. The page says how many it withdrew, and one Undo brings back both the offset and the
decisions.

The field and your work are kept in the browser. If they don't fit, the page says so for as long as
that lasts, and asks before you leave it.

### Entries and the export

Each galaxy is an *entry*. It's a blend if it has two catalog rows, or two marks that aren't by
different volunteers. Otherwise it's a match if it has both a mark and a catalog row, and else it's
unmatched. Until you settle a doubtful group, its entries follow the first reading, and are
`undecided`. Any other entry is `known` if it has both a mark and a catalog row, and `unmarked` if
it has only catalog rows. With no catalog row it's `new`, or `unconfirmed` if it has too few
volunteers.

An entry is at the mean of its members, in which different volunteers' marks count as one. But if
any one mark, or the volunteers' mean, is over 5σ from all its catalog rows, as one on a galaxy's
arm is, only those rows count. An entry that has nothing but repeats has no volunteers, is
unconfirmed, and is placed by the marks that they repeat.

The export has a row for each entry. If the marks name their volunteers, it and the table end with a
column `volunteers`, and the `#` lines have `volunteers_needed`. Where they apply, those lines go on
with `repeated_clicks`, `warning_field_turned_degrees` (from north through east) and
`warning_field_stretched_percent`. The export can be loaded as a catalog, so its sigmas are kept
from 0.001″ to 3600″. If it has too many rows for that, which takes a catalog of over 20,000, the
page tells you.

### Chance matches

The page moves each mark 10 to 20σ, and counts how often it still lands on a galaxy. A match's
`chance_probability` is how often a misplaced mark with its sigma comes as close. The marks with no
partner within your limit then say how many like them found one by luck. That figure covers every
mark within your limit of a partner, even under review, and doesn't change with your decisions.

Volunteers' marks count once for each galaxy here, at their mean. Those that are no consensus are
gathered as in a first reading, without the catalog. Such a galaxy doesn't count if it could be
another with at least twice as many volunteers, since it's taken for second clicks.

## What's proved, and what's only tested

`stet prove` proves the following for any objects, offset and decisions. It says nothing of a call
that panics.

- Turning two positions about the poles never changes their separation, so the wrap is nowhere
  special (sky.stet).
- The repeats, the chains of marks, the partners and the groups are exactly those of the rules. A
  moved mark's sigma takes in the error that's given for the offset, up to 3600″ (survey.stet).
- No offset is measured without three supporting pairs, no two of which share a catalog galaxy or
  have marks that could be one (offset.stet).
- Every object is in exactly one entry, whose kind and outcome fit its members and its number of
  volunteers, whoever decided it (ledger.stet, as are the next four).
- Unless you've settled its group, no mark that could be a catalog galaxy is new or unconfirmed,
  with the offset removed or without. That goes for a repeat too.
- Of the groups that you haven't settled, the page decides just the three kinds above, sets none of
  those aside, and calls nothing new that has a reason to wait.
- Until you settle its group, a repeat is in its earlier mark's entry, and no reading that the page
  works out parts them (also reading.stet).
- A settled group's entries are the ones that you chose, and no other group is called settled.
- A change of offset withdraws just the decisions that the rule says, going by the galaxies that a
  mark or a mean could be, and alters no other (withdrawal.stet).
- Saved work gives no decisions to a field with another id (saving.stet), and carrying over older
  work alters none (old_work.stet).
- There's a warning for leaving a field just when you'd lose a decision, an entered offset, or a
  change to your limit or to the volunteers needed (describing.stet).

The compiler also checks that only Accept and the keys call `session.settle` (app.stet), and the
limits on a file are checked as it's read. Everything else is only tested, by `stet test`, which
needs Node 22.15 or later and Chromium. That includes these:

- The proofs take the trigonometry as given: separations, means and their sigmas, where removing the
  offset puts a mark, and where the outline runs. model.tests compares the entries with a flat model
  that's laid on the wrap, on a pole and anywhere else, and outline.tests checks the outline.
- It's only tested that the offset and its error are right and stand out from luck, that a turn or a
  stretch is noticed and measured, and that sound fields are seldom flagged.
- The chance matches, the spotting of blends and the order of a group's readings are only tested.
- It's only tested that a consensus counts once in the offset and the chance matches, and that a
  repeat counts for nothing in those, in the readings, or in an entry's name, position, sigma,
  radius and separation. The same goes for a repeat staying with a mark that you accept or move.
- It's only tested that withdrawal finds just the galaxies that are within your limit, that older
  work keeps its settled groups, and that no other step in session.stet makes a decision.
- Reading files, exporting, saving across reloads and tabs, and all that the page shows are only
  tested. So is handing the rules the right offset, flag, limit and decisions. The table's color,
  and the grid's labels lying over the outlines, were only checked by eye.

## Limits

### These can give a false new galaxy without a warning

- A field with two offsets, such as one stitched from two images, gets false new galaxies. So does
  one with a lens's distortion, since only a turn and a stretch are looked for.
- So do precise marks, under a turn that's harmless to the typical mark and therefore isn't flagged.
- A turn or a stretch can be missed with under about a dozen pairs, with a few marks on a dense
  catalog, or when it takes most marks out of the search or is over about 14° or 20%. On a dense
  catalog, so can one that moves marks by tens of sigmas. Usually no offset is found then, so marks
  wait until you enter one.
- A wrong offset that you enter makes marks look new, even if the right one was well measured.
- On a regular grid, an offset beyond the search can be taken for one to the next column. Luck can
  pass for an offset too, which is meant to happen in under 1 of 100 unrelated fields.
- "New" only means that a galaxy isn't in your file. A hole or a dent in the catalog's coverage
  can't be told from empty sky, so a known galaxy there is called new.
- A galaxy that's marked twice outside the catalog, by marks that are no consensus, is offered as
  new with no word that it's outside.
- A column named `err` or `error` is read as sigma if there's no better one, even if it's a
  magnitude's error. The dialog only names the column that it took.
- A false new galaxy that you accepted before the page knew of repeats stays new until you unsettle
  it, unless it was made of repeats.

### These can hide a new galaxy, or make a figure wrong

- An export that's loaded as a catalog makes galaxies of its undecided and unconfirmed rows. Take
  those out first.
- In a first reading, a volunteer who marked only a close neighbor is counted for the galaxy that
  went first, so a new galaxy can lose marks, or be missed.
- Marks outside the catalog raise the chance matches. So does a tight limit, since cataloged
  galaxies' marks that miss it pass for uncataloged ones. That's 1 in 100 of them at 3σ, but 14 at
  2σ. The figure runs low for marks so rough that moving them takes them off the catalog.
- In the chance matches, two close galaxies count as one if different volunteers marked them, or if
  few marked the second. One counts twice if over half of its volunteers clicked it again, too far
  off to be repeats. Marks that name nobody each count, even if they're of one galaxy.
- Two catalog rows on one spot that nobody marked are two entries, and aren't a doubt.

### These can cost you time

- A second click that's too far off to be a repeat sends its galaxy to review. One very large or
  vague object joins all the marks that it covers in one group, which is settled as a whole.
- More sound fields are flagged if the marks scatter much further than their sigmas say.
- A close-up names up to a dozen objects, and a galaxy's volunteers count as one. With more, all the
  marks share one label, and with a dozen catalog galaxies there are none.
- The browser has room for about 5 MB, so the largest files don't fit if their ids are long. A
  browser that's killed can lose the last minute of decisions.
- The largest files take a few seconds to match, during which the page doesn't respond. It takes
  longer if over 1 in 100 objects have a sigma or radius that's as wide as the field. It can take
  minutes if 20,000 marks are all at one declination, or thousands of volunteers marked each galaxy.

## The code

It's all in site/src, where `x` below is x.stet, and x.tests and x.css go with it. The code calls a
catalog galaxy a *reference*, and either kind of object a *source*. These modules have the rules,
with no vars or views, in about the order that a field goes through them.

| Job | Modules |
|-|-|
| Basics | `sky` has positions, `plane` the flat chart, and `source` the objects. `finder` finds those near a place. `partition` and `statistics` are helpers. |
| A field | `source_file` and `angles` read one, `invent` makes one up, and `field` holds it. |
| Marks that count as one | `repeats` and `consensus` find those. `bundles` says which rule for bundling marks is used where. |
| The offset | `offset` measures it from a pile of votes, with `piles`. `evidence` takes a field from there to its survey. |
| Turns and stretches | `warp` has the arithmetic, `warp_search` guesses, `warp_fit` fits, and `distortion` gives the verdict. |
| Groups | `survey` holds the aligned field, with its groups from `grouping` and its `outline`. `counting` says which members count. |
| Entries | `doubt` says which groups are clear under your `thresholds`, and `reading` offers the ways to read them. `ledger` makes the entries, with its claims' rules in `ledger_rules` and their proofs in `ledger_lemmas`. |
| Results | `placing` says where a galaxy is, `chance` estimates luck, and `tally` counts. `combined` writes the export. |
| Your work | `work` holds it, `withdrawal` takes decisions back, `saving` has the saved forms, and `old_work` carries older work over. |
| Words and pictures | `describing` and `wording` make the words. `camera`, `picture`, `grid` and `close_up` lay out the pictures. |

`session` holds the field, your work and all that follows from them. `review` holds the open group,
and `viewing` how the sky is shown. `app` puts the views together, which are the `_view` modules,
`summary`, `workbench`, `by_hand`, `field_buttons`, `load_dialog` and `help`. `paint` draws on the
canvas, `commands` has the keys, and `exporting` saves the file.

The tests share fields from fixtures.tests and steps from page_steps.tests, and read exports with
export_reader.tests. example.tests runs the example above, and waiting.tests and repeats_view.tests
try their rules on the whole page. Keep model.tests and the spec functions apart from the code that
they check, however alike they look.

The page uses Stet's look, data_table, gestures, undo, uploads, icons, dialog, menus, tabs, toasts,
tooltips and shortcuts. From extra/zoomable it takes only the buttons, since the sky is redrawn at
each zoom and has no edges. It leaves extra/panes, since the review panel needs just one width, and
stacks under the sky on a phone.
