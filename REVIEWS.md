# Reviews

## 2027-01-09, of 2b74074

"The grid" is the field under Cases in the ticket "Count a double click once": 121 catalog galaxies
100″ apart, a round of five volunteers' marks on each, N and S, with every mark moved 4″ east.

### What I tried

All of it was on the built page, in Chromium. Only what's listed further down went wrong.

- The ticket's six cases, repeats at 0.500″ and 0.501″, and repeats across the wrap and on a pole.
- Ten generated fields of 1 to 40 volunteers, with and without a fifth of the clicks doubled. The
  exports agreed, apart from names and the count of repeats, and no cataloged galaxy was new.
- Sixty small, crowded fields with entered offsets and random review keys, against a separate check
  of the repeats, the volunteers, each object appearing once, and new marks having no partner.
- Work settled in the program before the ticket (817a493) and opened in this one, on 12 generated
  fields. No settled group was lost. Five fields with no repeats exported the same bytes in both.
- Odd ids, line endings and separators, a file doubled or cut short, the export loaded again,
  reloads, two tabs, and turned and mirrored fields.
- Fields of about 20,000 marks, which loaded in about 2 s, and took 0.2 s for each Accept.

### Bugs

1. **A repeat can make an unmarked catalog galaxy a match, and move it.**
   - Input: the grid, with a catalog galaxy Twin 4″ north of the center, and a mark A by volunteer a
     0.3″ north of the center, which is a repeat. Press Start, sort A by hand into Twin's galaxy, and
     Accept. Old work needs no sorting: accept the first reading in 817a493, and open it in this
     program. Of the 12 generated fields of old work, with 5% of clicks doubled, 4 had such an entry.
   - Right answer: Twin is unmatched and not marked, at 4.00″ north with a sigma of 0.300″ and no
     separation, and there are 121 matches, as without A. The ticket says that a repeat counts for
     nothing in an entry's kind, position, sigma and separation, and README.md that a parted one
     "still doesn't count". README.md's rule on placing an entry whose marks are all repeats is at
     odds with that, where the entry has a catalog galaxy.
   - What it did: 122 matches and 0 not marked. Twin is exported as `match`, `known`, with 0
     volunteers, at 3.67″ north with a sigma of 0.287″ and a separation of 4.000″. Volunteer a's one
     real click is used to place two galaxies.

### Known gaps that could hurt, for the owner to decide

README.md names each of these. The first five give a wrong figure with no warning about it.

1. **Chance matches are far too high with many volunteers.** Take 400 galaxies scattered over 700″,
   a tenth of them uncataloged, with no double clicks. With 40 volunteers, three such fields gave
   10.4, 11.6 and 10.5, where 0, 1 and 0 uncataloged galaxies really lay within the limit of a
   catalog one. With 5 volunteers, fields made the same way gave 0.8 to 1.2. Should marks that are no
   consensus still each count?
2. **A field with two offsets gets false new galaxies,** as one stitched from two images could. Move
   the marks of the grid's three eastern columns 10″ further east: 23 are new, where 1 is. Four
   scattered fields of 500 cataloged galaxies, with 30% of the sky moved so, gave 105 to 134 new.
3. **A wrong entered offset does too, even against a well measured one.** With the grid's marks 10″
   east, enter −10 and 0: 111 are new and none is matched.
4. **So does a hole or a dent in the catalog.** Take the middle 3 by 3 galaxies out of the grid's
   catalog, and 10 are new. Take out its north-east 5 by 5, and 11 are.
5. **So does a column `err` that's a magnitude's error.** With 0.05 in it, 147 of 437 marks on
   cataloged galaxies were new, and with a sigma of 1″ none was. The dialog does name the column.
6. **A false new galaxy that was accepted in old work can stay new** (README.md's first question).
   Take the ticket's case 6, with second clicks by c at 0.7″ south and d at 0.7″ east in place of the
   copies, and accept its first reading in 817a493. This program still has a new galaxy 0.7″ from the
   center one, which is left with 3 volunteers, and nothing points to it.
7. **A stuck mouse button can get a field refused.** The grid with 220 more clicks by a on S is
   refused, with advice to check the units of sigma and radius. With 150 it loads, and is right.
8. **Some allowed files freeze the page.** 20,000 marks at one declination took 39 s to load, 1,000
   volunteers on 20 galaxies 23 s, and 2,800 on 7 galaxies 55 s.

## 2027-01-09, of cca470c

The code is the same as in the review above, so its bug and its gaps still stand. I looked elsewhere.

"The plain grid" is 11 by 11 catalog galaxies, 100″ apart and centered on ra 0 and dec 0, with one
mark on each. A "scattered" field has its galaxies at random in a square, and each position is off by
a random error of its own sigma. Marks have a sigma of 1″ and catalog rows 0.3″, and every mark is
moved 4″ east, unless it says otherwise.

### What I tried

All of it was on the built page, in Chromium. Only what's listed further down went wrong.

- Fields that were turned, sheared or stretched by a known amount, with and without volunteers, on
  sparse and deep catalogs. Offsets of 40″ to 66″, fields up to 83° wide, and 100 clustered fields
  whose offset was out of reach, none of which was given a false one.
- The chance matches against a count of the true ones, with even and with mixed sigmas.
- 80 tiny fields on the poles, the wrap and opposite sides of the sky, with the smallest and largest
  sigmas, radii and offsets. None panicked, and each object was exported once.
- 60 files with quotes, line breaks and control characters in their names, through a reload and the
  export. Byte-order marks, stray quotes, `nan`, and odd numbers typed in each box.
- Work settled in three older programs (1ad1756, 394f7a5 and 324e515), on five fields each. No settled
  group was lost. A field too large to save warned, and left the saved one whole.
- One group of over 15,000 galaxies, which took at most 3.2 s to open, list by hand, accept or move.
- Shortcuts behind dialogs, the table's sorting and filters across fields, and a phone's width.

### Bugs

1. **A stretch along one direction is often missed, and cataloged galaxies are then called new.**
   - Input: the plain grid, with each mark's distance east of the center made 5% greater before it's
     moved. With a round of five volunteers on each galaxy, 3% is enough. A wrong pixel scale on one
     axis would do this, or leaving out cos(dec) at a declination of 18°.
   - Right answer: a warning of a stretch, and none new, as the page gives for 4%, and for 5% in both
     directions. README.md says that a stretch "may be along just one direction", and none of its
     exceptions applies: there are 121 pairs, all within 29″, on a sparse catalog.
   - What it did: 66 new, 11 matched, and an offset of "21.00″ W, give or take 0.31″". Neither the page
     nor the export warns of a stretch, and entering 4 and 0 still leaves 66 new. With rounds and 3%,
     44 are new.
   - Scattered fields do it too. With 500 galaxies over 1500″, all cataloged, and 5%, 5 of 10 fields
     had no warning and 287 to 346 new. With five volunteers it was 9 of 10. Where there was a
     warning, it often named a turn, though nothing was turned.
   - On a deep catalog it goes by the order of the rows. Take 35,000 galaxies over 780″ with a sigma
     of 0.05″, and marks on 3,000 of them with a sigma of 0.2″, stretched by 0.3% and moved 2″ east.
     Shuffled, they're flagged and none is new. Sorted by ra, they aren't, and 1,082 are new.
2. **Chance matches are several times too low, or too high, when the marks' sigmas differ.**
   - Input: a scattered field over 2000″, with 2,000 cataloged galaxies whose marks have a sigma of
     0.5″, and 500 uncataloged ones whose marks have 2″, as fainter galaxies' would. It has no
     volunteers, so this isn't the first gap above.
   - Right answer: about 28, which is 500 × (1 − exp(−π × 6.07² × 2000 / 2000²)). In ten such fields,
     27 uncataloged marks on average lay within the limit of a catalog galaxy. The cataloged marks'
     sigma has no bearing on that, and when it's 2″ too the page says 29.
   - What it did: 6.6 to 7.9, on the page and in the export. With 1″ in place of 0.5″ it said 12. With
     the two sigmas swapped it said 24, where the truth was 2.
   - A match's own `chance_probability` is wrong likewise. On the plain grid, put the center's mark
     25″ north with a sigma of 10″, and another mark 2.6″ north of its galaxy. Both are matched
     without asking, and both get 0.00149. But a misplaced mark comes within 25″ of a galaxy there
     one time in five (π × 25² / 100²), and within 2.6″ one time in 500.
3. **An offset near the edge of the search is measured wrongly, and given as precise.**
   - Input: a scattered field of 1,000 cataloged galaxies over 8000″, with the marks moved 62″ east.
   - Right answer: 62″, or else the warning that none was found, which 63″ gets. Either way none is
     new. With 62 and 0 entered, none is, and 7 to 11 are to review.
   - What it did: "59.55″ E, 0.36″ S, give or take 0.19″", which is 13 of its errors off, with no
     warning. It called 8 new, and set 291 aside. Two more such fields had 2 and 3 new.
   - It begins inside the 60″ that README.md promises. With marks of 3″, an offset of 58″ came out as
     "56.63″ E, give or take 0.11″". With catalog rows of 5″, one of 55″ came out as "53.43″ E, give or
     take 0.18″". Those made none new, but a real new galaxy would be exported that far off.

### Gaps that could hurt, for the owner to decide

Each follows README.md's rules.

1. **A galaxy that's marked twice outside the catalog is offered as new, with no word of that.** Add a
   mark to the plain grid at 50″ east and 700″ north, and it waits as "Outside the catalog". Add a
   second 1″ north of it, and the page's warning goes. The group is "Marked twice?", and both of its
   readings are new. Should a group give its reason to wait as well?
2. **An export that's loaded as the catalog makes galaxies of stray clicks.** Export the grid of the
   review above, with another single mark 900″ north of the center, and load that with a second batch
   of marks. A round on S is then known, where it was new. A round 700″ north is new without asking,
   where it waited as outside the catalog. Should `unconfirmed` and `undecided` rows be loaded?
3. **Marks outside the catalog raise the chance matches about tenfold.** Scatter 4,000 cataloged and
   200 uncataloged galaxies over 3000″, and keep only the catalog's north-east quarter. Three fields
   gave 6.4, 11.1 and 8.6, where the truth was 1, 0 and 1. With the marks cut to that quarter too,
   they gave 0.7 to 1.2.
4. **A turn that's harmless to the typical mark makes the precise ones new.** Scatter 500 galaxies
   with marks of 3″ and 200 with marks of 0.3″ over 3000″, all cataloged, and turn the marks by 0.14°.
   There's no warning, and 125 are new.
5. **So does a lens's distortion, which isn't looked for.** Scatter 500 cataloged galaxies over 1500″,
   and scale each mark's distance r from the center by 0.992 + 0.01 × (r / 750″)². Three fields had no
   warning of it, and 9 to 24 new.
