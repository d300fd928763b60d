# Reviews

## 2027-01-09, of 2b74074

"The grid" is the field under Cases in the ticket "Count a double click once": 121 catalog galaxies
100″ apart, a round of five volunteers' marks on each, N and S, with every mark moved 4″ east.

### What I tried

All of it was on the built page, in Chromium. Only what's listed further down went wrong.

- The ticket's six cases, repeats at 0.500″ and 0.501″, and repeats across the wrap and on a pole.
- Ten generated fields of 1 to 40 volunteers, with and without a fifth of the clicks doubled. The
  exports agreed, apart from names and the count of repeats, and no cataloged galaxy was new.
- Sixty small, crowded fields with entered offsets and random review keys, against a separate check
  of the repeats, the volunteers, each object appearing once, and new marks having no partner.
- Work settled in the program before the ticket (817a493) and opened in this one, on 12 generated
  fields. No settled group was lost. Five fields with no repeats exported the same bytes in both.
- Odd ids, line endings and separators, a file doubled or cut short, the export loaded again,
  reloads, two tabs, and turned and mirrored fields.
- Fields of about 20,000 marks, which loaded in about 2 s, and took 0.2 s for each Accept.

### Bugs

1. **A repeat can make an unmarked catalog galaxy a match, and move it.**
   - Input: the grid, with a catalog galaxy Twin 4″ north of the center, and a mark A by volunteer a
     0.3″ north of the center, which is a repeat. Press Start, sort A by hand into Twin's galaxy, and
     Accept. Old work needs no sorting: accept the first reading in 817a493, and open it in this
     program. Of the 12 generated fields of old work, with 5% of clicks doubled, 4 had such an entry.
   - Right answer: Twin is unmatched and not marked, at 4.00″ north with a sigma of 0.300″ and no
     separation, and there are 121 matches, as without A. The ticket says that a repeat counts for
     nothing in an entry's kind, position, sigma and separation, and README.md that a parted one
     "still doesn't count". README.md's rule on placing an entry whose marks are all repeats is at
     odds with that, where the entry has a catalog galaxy.
   - What it did: 122 matches and 0 not marked. Twin is exported as `match`, `known`, with 0
     volunteers, at 3.67″ north with a sigma of 0.287″ and a separation of 4.000″. Volunteer a's one
     real click is used to place two galaxies.

### Known gaps that could hurt, for the owner to decide

README.md names each of these. The first five give a wrong figure with no warning about it.

1. **Chance matches are far too high with many volunteers.** Take 400 galaxies scattered over 700″,
   a tenth of them uncataloged, with no double clicks. With 40 volunteers, three such fields gave
   10.4, 11.6 and 10.5, where 0, 1 and 0 uncataloged galaxies really lay within the limit of a
   catalog one. With 5 volunteers, fields made the same way gave 0.8 to 1.2. Should marks that are no
   consensus still each count?
2. **A field with two offsets gets false new galaxies,** as one stitched from two images could. Move
   the marks of the grid's three eastern columns 10″ further east: 23 are new, where 1 is. Four
   scattered fields of 500 cataloged galaxies, with 30% of the sky moved so, gave 105 to 134 new.
3. **A wrong entered offset does too, even against a well measured one.** With the grid's marks 10″
   east, enter −10 and 0: 111 are new and none is matched.
4. **So does a hole or a dent in the catalog.** Take the middle 3 by 3 galaxies out of the grid's
   catalog, and 10 are new. Take out its north-east 5 by 5, and 11 are.
5. **So does a column `err` that's a magnitude's error.** With 0.05 in it, 147 of 437 marks on
   cataloged galaxies were new, and with a sigma of 1″ none was. The dialog does name the column.
6. **A false new galaxy that was accepted in old work can stay new** (README.md's first question).
   Take the ticket's case 6, with second clicks by c at 0.7″ south and d at 0.7″ east in place of the
   copies, and accept its first reading in 817a493. This program still has a new galaxy 0.7″ from the
   center one, which is left with 3 volunteers, and nothing points to it.
7. **A stuck mouse button can get a field refused.** The grid with 220 more clicks by a on S is
   refused, with advice to check the units of sigma and radius. With 150 it loads, and is right.
8. **Some allowed files freeze the page.** 20,000 marks at one declination took 39 s to load, 1,000
   volunteers on 20 galaxies 23 s, and 2,800 on 7 galaxies 55 s.
