# Galaxy Marks, Cross Matched

Volunteers have marked galaxies in a patch of sky. Which are new? This page lays their marks over a
reference catalog, takes off the offset that the marks share, matches the clear pairs, and sets
crowds and blends aside for you. It runs in the browser, with no server.

It's written in Stet, whose pages are experimental, and has been tried only in Chromium.

    stet run --watch    # serves it at http://127.0.0.1:8080
    stet test           # runs the tests, for which it needs Node 22.15 or later, and Chromium
    stet prove          # proves the claims

## Using it

1. It opens on an invented field. **Invent a field** makes another, and **Load files** takes yours.
   The invented field **Five volunteers** names who made each mark, and has stray clicks.
2. Marks are blue and catalog galaxies amber, so they add up to white where they agree. **Blink**
   goes between the two, and the **Remove offset** switch shows them before and after alignment.
3. **Start** goes through the doubtful groups. Pick a reading, or sort the members by hand, and
   **Accept**. Click any galaxy to open it, even one that was matched without asking. What you've
   sorted by hand and not accepted stays among its group's readings until the page is reloaded.
4. **Checks** has the evidence for the offset and for chance matches. There you can enter an offset,
   or change how close a pair must be to match without asking, which starts at 3σ. If the marks name
   their volunteers, you can set how many a new galaxy needs.
5. **Entries** lists the combined catalog, and **Export** saves it as CSV.

Press `?` for the keys. The field and your decisions are kept in the browser, which has room for about
5 MB. If they don't fit, the page says so for as long as that lasts, and asks before you leave it.

**Files** are CSV, of up to 20,000 marks and 40,000 catalog rows. They need `ra` and `dec`, in
degrees or as `12:30:00` (hours) and `-05:15:00`. They may have `id`, `sigma` (the standard error
along each axis) and `radius` (of the galaxy's light), the last two in arcseconds. A row with no id
is named for its place, as `M2` or `R2`, or as `M2_2` if the file gives that to another. Marks may
have `volunteer`, or else `user_name`, whose names are trimmed, compared exactly and never blank.
Other columns are ignored, as those two are in a catalog, and their headings may repeat. One bad
row, repeated id or repeated heading of a column that's read refuses the file, with its line number.
Headings that differ only in case count as repeated.

A field is refused too if the average mark could be over 50 objects, counting itself. Volunteers'
marks count as the most that any one of them made, or as one for each hundred if that's more.
Repeats count here, since this limit is on the time that matching takes.

**The export** has a row for each entry. `#` lines at the top give the offset, the expected number
of chance matches, and how many groups still await review. A flagged field also gets
`warning_field_turned_degrees`, from north through east, or `warning_field_stretched_percent`, or
both. Unsettled groups' entries follow the likeliest reading, and their outcome is `undecided`. A
match's `chance_probability` is how often a misplaced mark with its sigma comes as close to a catalog
galaxy. An entry is at the mean of its members, unless any one mark, or its volunteers' mean, is over
5σ from all its references, as one on a galaxy's arm is. Then only the references count.

The export can be loaded as a reference catalog, so its sigmas are kept from 0.001″ to 3600″. Like
any catalog, it has to be within 40,000 rows and 50 MB. Two files of 20,000 rows never give more
rows than that. A larger catalog can, and the page then tells you as you export.

## The rules

Two objects *could be one* if they're within 5σ, where σ combines both uncertainties, or if either
lies inside the other's radius. A mark's *partners* are the references that it could be once the
offset is removed, which adds the measured offset's error to the mark's own. Only if there are none
is it tried where it was put, and a partner that's found there is always left for you to review. A
mark's *neighbors* are its partners and the marks that it could be. Two references are never
neighbors of each other.

A *lone* mark has no neighbor, and is new without asking, unless it *waits*. Then it's a group to
review that says why, is exported as `undecided`, and can be accepted as new. It waits:

1. **If the field is turned or stretched.** It's flagged when the pairs show a turn or a stretch
   that luck wouldn't give, and that moves the outermost mark, about the marks' middle, by over
   twice their typical sigma. The page says which it is and how large. Still only a shift is
   removed, and entering an offset doesn't end this.
2. **While no offset has been measured or entered.** Entering any, even 0 and 0, ends that.
3. **If it's outside the catalog's outline,** with the offset removed. That's the line that a band
   stretched round all the galaxies would take. A mark on it, to 0.003″, is inside. A catalog of one
   or two galaxies, or of any number in a line, has no inside, and one that doesn't fit in half the
   sky has no outside.

A mark gives the first of these reasons that applies, and the page says how many give the last.

A change of offset *withdraws* a decision if it brings a mark that you called new within your limit
of a catalog galaxy, and the mark wasn't within the limit of that galaxy just before. The page says
how many it withdrew, and one Undo brings back both the offset and the decisions.

### When marks name their volunteers

Partners and groups are as above, and so is all that this doesn't mention.

1. **Consensus.** All the marks that a chain of "could be one" joins, from mark to mark, are a
   *consensus* if no volunteer made two of them, and each is within 4 of its own sigmas of their
   mean, weighted by 1/σ². A mark that joins no other is one too. It stands at that mean, with that
   mean's sigma, to which the offset's error is added once.
2. **Known.** A group of just one consensus and one catalog galaxy is matched without asking if
   they're within your limit. One volunteer is enough. It's the mean that's judged, even if one of
   the marks fits only unshifted.
3. **New.** In Checks you set how many volunteers a new galaxy needs, from 1 to 100, starting at 2.
   A group of just one consensus that has enough is new, unless it waits as a lone mark at its mean
   would. With too few it's `unconfirmed`, has a faint dashed ring on the sky, and never waits.
4. **Settled groups.** An entry with no catalog galaxy is new or unconfirmed by that same number.
   Withdrawal covers both, and looks at the entry's weighted mean as well as each mark.
5. **Review.** Any other group with marks is reviewed. Unless it looks like one galaxy that was
   recorded twice, its first reading is a guess by one rule: *each galaxy takes each volunteer's
   nearest mark that could be it.* Catalog galaxies go first, the marks left over start new ones,
   and a consensus goes whole, as one mark. Its limit is that a volunteer who marked only a close
   neighbor is counted for the galaxy that went first, so a new galaxy can lose marks, or be missed.
6. **Entries.** Marks that are all by different volunteers count as one mark at their weighted mean,
   so they're a match with one catalog galaxy, and unmatched with none. Two marks by one volunteer,
   or two catalog rows, make a blend. The table and the export have a last column, `volunteers`, and
   the `#` lines have `volunteers_needed`.
7. **Evidence.** A consensus counts once, at its mean, in the offset's votes and in the chance
   matches. The marks' typical sigma, which sets how far the offset is looked for and how large a
   turn matters, is still that of single marks.
8. **Chance matches count galaxies.** Marks that are no consensus are gathered by the rule in 5,
   without the catalog, and each galaxy counts once, at its mean. One that could be another with at
   least twice as many volunteers is taken for second clicks, and doesn't count. The limit is that
   two close galaxies count as one if different volunteers marked them, or if few marked the second.
   One counts twice if over half of its volunteers clicked it again, too far off to be repeats.

### Double clicks

A mark is a *repeat* if the same volunteer has an earlier mark in the file, not itself a repeat,
within half the smaller of their two sigmas. Marks that name no volunteer are never repeats. There's
no setting. If a field has repeats, Checks says how many, and so does `repeated_clicks` in the
export's `#` lines.

1. **The earlier mark stands for both,** or the first of them if there are several. A repeat is
   listed among its entry's marks, and that's all. It counts for nothing in a consensus and its mean,
   the offset, the chance matches, the readings on offer or withdrawal, nor in an entry's name, kind,
   position, sigma, radius, separation or volunteers. The rules above go by the other marks.
2. **A repeat's only neighbor is its earlier mark,** so it doesn't join two groups. But if that mark
   has no partner, the repeat's own partners are its neighbors too, since a mark with a partner is
   never new or unconfirmed without you. What it joins in that way is reviewed as one group, whose
   first reading is what each part would have by itself. The others vary one part at a time, up to a
   dozen readings, and the last makes one galaxy of them all.
3. **You can part a repeat from its earlier mark,** by hand or in work that you saved before. It
   stays where you put it, and still doesn't count. A catalog galaxy that has only repeats lists
   them, and is otherwise as if nobody had marked it. An entry with nothing but repeats has no
   volunteers, is unconfirmed, and is placed by the marks that they repeat. That goes for a "new
   galaxy" that you once accepted too, if it was only second clicks. One that was made of the first
   clicks is still new, until you unsettle it.
4. **Work that you saved before this rule stays settled.** If leaving repeats out would change the
   members of a group that you had settled, that field keeps its old offset and groups, in which
   repeats count. Checks says so, and has a button that leaves them out, as a change of offset does.

### What must always hold

- No entry is new, even one that you settled, unless as many different volunteers as you need marked
  it.
- Every object is in exactly one entry, and no mark that has a partner is new or unconfirmed without
  you.
- Clicking twice gives a volunteer no more weight than clicking once, wherever the repeat is put.
- Nothing is new without you in a field that's flagged, and under 1 in 100 sound fields are flagged.
- The rules for volunteers don't change the answers or the export for marks that name none, and
  those for double clicks don't for files with no repeats.
- Saved work still opens, and a group that you've settled stays settled for as long as its members
  are the same.

### What's proved

These are proved, for any objects, offset and decisions.

About positions and groups:

- **The wrap is nowhere special.** Turning two positions about the poles never changes their
  separation, so a pair across 0° is exactly as close as it would be anywhere else (sky.stet).
- **A mark's partners are exactly those above,** and a group is exactly the objects that a chain of
  neighbors joins (finder.stet, survey.stet). The chains from mark to mark are exact too
  (consensus.stet). In a field that keeps its old groups, a repeat has neighbors as any mark does.
- **The repeats are exactly those above,** each with the first mark that it could repeat
  (repeats.stet).
- **A moved mark's sigma takes in the error given for the offset,** up to the largest sigma of 3600″
  (survey.stet). That this error is the right size is only tested.
- **No offset is measured without three supporting pairs,** no two of which share a reference or
  have marks that could be one (offset.stet). That those pairs agree with it is only tested.

About entries (ledger.stet). Here a single mark that joins no other counts as a consensus, whether
or not volunteers are named. A consensus is judged without its repeats.

- **Every input object is in exactly one match, blend or unmatched entry.**
- **An entry's labels fit its members.** Repeats don't count as marks here. A blend has two
  references, or two marks that aren't by different volunteers. Any other entry is a match if it has
  both a mark and a reference, and else unmatched. A known entry has both, a new or unconfirmed one
  has no reference, and one that's not marked has a reference and no mark.
- **No entry is new with fewer different volunteers than you need,** even one that you settled, if
  its marks name any. Repeats don't count toward that. None that has enough is unconfirmed.
- **A mark that could be a reference is never called new or unconfirmed,** with the offset removed or
  without, unless you've settled its group. That goes for a repeat too.
- **Nothing doubtful is called new without you.** What the page calls new or unconfirmed by itself is
  one whole consensus. It isn't new while there's no offset, while the field is flagged, or with its
  mean outside the outline.
- **Nothing doubtful is called known without you.** What the page calls known by itself is one
  consensus and one reference, within your limit, and neither has any other neighbor. What it calls
  not marked by itself is no mark's neighbor.
- **What's clear isn't set aside.** Unless you've decided otherwise, a consensus with no neighbor is
  unconfirmed if it has too few volunteers, and else new if it needn't wait. A reference with no
  neighbor is not marked, and a consensus is matched to a partner within your limit if neither has
  another neighbor.
- **Until you settle its group, a repeat is in its earlier mark's entry.** No reading that the page
  works out parts them either (reading.stet). That they stay together when you accept one, or move
  the earlier mark by hand, is only tested.
- **A settled group's entries are the ones that you chose.** Two of its members are in one entry
  just when your decision puts them together. No other group is called settled.

About your work:

- **A change of offset withdraws just the decisions above,** and alters no other (withdrawal.stet).
  That's proved for the galaxies that a mark, or an entry's mean, could be. Working out which are
  within your limit, and that none is missed, is only tested.
- **Saved work gives no decisions to a field with another id** (saving.stet). Keeping the ids in
  step with the fields, across reloads and tabs, is only tested.
- **There's a warning for leaving a field just when you'd lose something:** a decision, an entered
  offset, or a change to your limit or to the volunteers needed (describing.stet). That the page
  shows it is only tested.

The compiler also checks that only the code for Accept and for the keys calls `session.settle`
(app.stet). That nothing else in session.stet makes a decision is only tested. Undo, Redo, a reload
and another tab can bring one back.

The proofs stop at the list of entries, and say nothing of a call that panics. These are only
tested:

- The trigonometry: how large a separation is, where removing the offset puts a mark, and where a
  mean is and with what sigma. The proofs take these as given. model.tests checks them, and the
  entries, against a flat model that's laid on the wrap, on a pole and anywhere else.
- That a consensus counts once, at its mean, in the offset's votes and the chance matches, and that
  other marks count about once for each galaxy in the chance matches.
- That a repeat counts for nothing in the offset, the chance matches, the readings on offer, or an
  entry's name, position, sigma, radius and separation. repeats_view.tests compares whole exports with
  and without double clicks, and combined.tests compares rows with the repeats sorted anywhere.
- That work from before the rule on repeats keeps its settled groups. It's proved only that carrying
  it over alters no decision (old_work.stet).
- Noticing a turn or a stretch, its size, and how seldom a sound field is flagged.
- Where the outline runs. outline.tests checks it against the galaxies' triangles, up to the whole
  sky.
- That the estimated offset is right, up to the edge of the search, stands out from luck, and is the
  same on the wrap as off it.
- Estimating the chance matches, spotting blends and ranking a group's readings. That a partner
  which fits only unshifted is left for review is tested too.
- Reading files, writing the export, loading it again, saving, and all that the page shows. That
  includes handing the rules the right offset, flag, limit and decisions. The page tests read the
  figures, the table, the pictures and the export back against a field that was worked out by hand.
  The table's color, and the grid's labels lying over the outlines, were only checked by eye.

The limits on a file's rows, angles and uncertainties are checked as it's read.

## What it assumes, and its limits

- The offset is one shift of the whole field. It's looked for within 60″, or 20 times the marks'
  typical sigma if that's more. Pairs up to 5σ further out are counted too, so one at the edge is
  measured as well as any, and so is one up to 2σ beyond it. If none stands out from luck, or its
  pairs may be cut off, the page warns you and removes none. A shifted mark may look new under a wrong
  offset that you've entered. Yours is taken to have the measured one's error, or else none.
- Each galaxy has one say in the offset: of marks that could be one, only the most precise votes. If
  nothing stands out, the roughest pairs are left out and it's looked for again. Luck can still pass
  for an offset, which is meant to happen in under 1 of 100 unrelated fields.
- A turn or a stretch is looked for among the pairs in that same reach, and again round an offset
  that you enter. A stretch may be along just one direction, and its size is then along that one.
  Other distortions aren't looked for. Either can be missed with under about a dozen pairs, with a few
  marks on a dense catalog, or when it takes most marks out of that reach or is over about 14° or 20%.
  On a dense catalog, so can one that moves marks by tens of sigmas. Usually no offset is found then,
  so marks wait until you enter one. Under 1 in 100 sound fields are flagged, but more if the marks
  scatter much further than their sigmas say.
- On a deep catalog only some marks vote. They're the most precise of each part of the field.
- The catalog covers all the sky inside its outline. Holes and dents in its coverage can't be told
  from empty sky, so a known galaxy in one is called new. "New" only means that it isn't in your
  file.
- Chance matches are estimated by moving each mark 10 to 20σ and counting how often it still lands
  on a galaxy. Each mark gets the rate for its own sigma, and those with no partner within your limit
  say how many like them found one by luck. The figure covers every mark within your limit of a
  partner, including those under review, and doesn't change with your decisions.
- Cataloged galaxies' marks that miss your limit pass for uncataloged ones in that figure. That's 1
  in 100 at 3σ, but 14 at 2σ, so with a tight limit it runs high. It runs low for marks so rough that
  moving them takes them off the catalog.
- Marks that name no volunteers each count in the chance matches, even if they're of one galaxy.
- A second click that's too far off to be a repeat sends its galaxy to review.
- A close-up names up to a dozen objects, and a galaxy's volunteers count as one. With more, all the
  marks share one label, and with a dozen catalog galaxies there are none.
- A decision belongs to a group's exact members. If another offset changes them, it asks again. The
  old decision comes back with the old members, unless it has been withdrawn.
- Two catalog rows on one spot that nobody marked are two entries, and aren't a doubt.
- One very large or vague object joins all the marks that it covers in one group, which is settled
  as a whole.
- A column named `err` or `error` is read as sigma if there's no better one, even if it's a
  magnitude's error. The dialog names the column that it took.
- Work is kept in the browser's plain storage. A browser that's killed can lose the last minute of
  decisions, and the largest files don't fit if their ids are long.
- The largest files take a few seconds to match, during which the page doesn't respond. It takes
  longer if over 1 in 100 objects have a sigma or radius that's as wide as the field. It can take
  minutes if 20,000 marks are all at one declination, or thousands of volunteers marked each galaxy.

## The code

It's all in site/src. The rules have no vars or views, and build on each other in this order: `sky`,
`plane`, `source`, `finder`, `repeats`, `consensus`, `gathering`, `offset`, `outline`, `survey`,
`distortion`, `doubt`, `reading`, `ledger`, `withdrawal`, `chance`, `combined` and `old_work`.
`session`, `review` and `viewing` hold the state, and `app` puts the views together.

It uses Stet's look, data_table, gestures, undo, uploads, icons, dialog, menus, tabs, toasts,
tooltips and shortcuts. From extra/zoomable it takes only the buttons, since the sky is redrawn at
each zoom and has no edges. It leaves extra/panes, since the review panel needs just one width, and
stacks under the sky on a phone.
