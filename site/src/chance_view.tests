// The chance matches that the page and the export give.
import test_tabs { BrowserTab, css }
import ./export_reader { exported }
import ./fixtures { Scatter, mark, plain_grid }
import ./page_steps { open_field }
import ./plane { Point }

with test_tabs

// The export's figure, which the page has to agree with.
fn chance_matches(tab: BrowserTab) -> F64 {
  note = exported(tab).note("expected_chance_matches")
  figure = note?.to_float() else panic("the export has the figure")
  shown = tab.texts(css(".summary .figure")).last()?.strip_prefix("≈ ")?.to_float()
  expect shown is some(it) and it.is_near(figure, 0.051)
  figure
}

// 500 × (1 − exp(−π × 6.07² × 2000 / 2000²)) is 28.
test "the chance matches go by the sigma of the uncataloged galaxies' marks" {
  set_time_limit(120s)
  (known_sigma, new_sigma, least, most) =
    each((500, 2000, 20.0, 36.0), (2000, 2000, 20.0, 36.0), (2000, 500, 1.0, 6.0))
  sources = Scatter { width: 2000.0, known: 2000, new: 500, known_sigma, new_sigma }.sources(
    1,
    it => it.plus(Point { east: 4.0 }),
  )
  expect least <= chance_matches(open_field(sources: sources)) <= most
}

// A misplaced mark is within 25 arcseconds of a galaxy π × 25² / 100² of the time, which is 0.196.
test "a rough mark's match is likelier to be luck than a precise one's that's as many sigmas off" {
  sources = plain_grid(false, it => it.plus(Point { east: 4.0 })).map(it => match it.name[..] {
    "M60" => mark("M60", 4.0, north: 25.0, sigma: 10_000)
    "M62" => mark("M62", 204.0, north: 2.6, sigma: 1000)
    else => it
  })

  file = exported(open_field(sources: sources))
  (rough, precise) = (file.row_of("M60"), file.row_of("M62"))
  expect [rough, precise].all(it => it.verdict() == "match known automatic")
  expect rough.chance_probability.to_float() is some(chance) and 0.1 <= chance <= 0.4
  expect precise.chance_probability.to_float() is some(chance) and chance < 0.01
}

test "many volunteers don't raise the chance matches, and nor does a decision change them" {
  set_time_limit(120s)
  sources = Scatter { width: 700.0, known: 360, new: 40, volunteers: each(5, 40) }.sources(
    1,
    it => it.plus(Point { east: 4.0 }),
  )
  tab = open_field(sources: sources)
  figure = chance_matches(tab)
  expect figure < 2.5
  tab.click("Start")
  tab.click("Accept")
  expect chance_matches(tab) == figure
}
