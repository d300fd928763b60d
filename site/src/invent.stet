// Invents fields that have every kind of trouble in them.
import math
import random { Rng }
import ./field { AnswerKey, Field }
import ./plane { Plane, Point }
import ./sky { Position }
import ./source { Side, Source }

pub table Scene | title: Str | ra: F64 | dec: F64 | scattered: Int | clustered: Int
    | volunteers: Int {
  wrap    | "Across the wrap"   | 359.985 | 12.5  | 130 | 7  | 0
  cluster | "A crowded cluster" | 194.95  | 27.98 | 110 | 70 | 0
  pole    | "Around the pole"   | 40.0    | 89.98 | 130 | 7  | 0
  team    | "Five volunteers"   | 150.12  | 2.21  | 90  | 7  | 5
}

// The field's size, in arcseconds.
const width = 540.0
const height = 340.0

// What became of one galaxy, as the number of marks and of catalog rows that it got.
table Fate | marks: Int | references: Int | weight: F64 {
  matched  | 1          | 1               | 80.0
  new      | 1          | 0               | 10.0
  missed   | 0          | 1               | 10.0
}

// Each field also gets these galaxies, which were recorded as two.
const blends = [(2, 1), (2, 1), (1, 2), (2, 0)]

// Where the volunteers are named, each notices this share of the galaxies, and also clicks on
// nothing.
const share_noticed = 0.85
const stray_clicks_each = 4

type Inventor {
  rng: Rng,
  chart: Plane,
  offset: Point,
  volunteers: List<Text>,
  sources: List<Source> = [],
  new_galaxies: Size = 0,
}

pub fn invent(scene: Scene, seed: Int) -> Field {
  var rng = random.new(seed)
  center = Position { ra: sky.from_degrees(scene.ra), dec: sky.from_degrees(scene.dec) }
  offset = Point.toward(math.tau * rng.float(), 6.0 + 4.0 * rng.float())
  volunteers = List.filled_by(scene.volunteers, at => "Volunteer {at + 1}")
  var inventor = Inventor { rng, chart: Plane { center }, offset, volunteers }
  for _ in 0..scene.scattered { inventor.add_galaxy(inventor.anywhere()) }

  core = inventor.anywhere().times(0.5)
  spread = 4.0 * F64(scene.clustered).sqrt()
  for _ in 0..scene.clustered { inventor.add_galaxy(core.plus(inventor.scatter(spread))) }
  for (marks, references) in blends { inventor.add_blend(marks, references) }
  inventor.add_stray()
  for volunteer in volunteers {
    for _ in 0..stray_clicks_each {
      inventor.add_source(:mark, inventor.anywhere(), 1.2, volunteer)
    }
  }

  inventor.rng.shuffle(edit inventor.sources)
  sources = named(inventor.sources, :mark, "M") + named(inventor.sources, :reference, "R")
  field = Field { title: scene.title, sources }
  Field { ..field, answers: inventor.answers_on(field.chart()) }
}

// Near a pole, north at the middle of the marks isn't north at the middle of the scene.
fn Inventor.answers_on(self, chart: Plane) -> AnswerKey {
  offset = chart.point(@chart.position(@offset)).minus(chart.point(@chart.center))
  AnswerKey { offset, new_galaxies: @new_galaxies }
}

fn named(sources: [Source], side: Side, prefix: Str) -> List<Source> {
  var chosen = sources.filter(it => it.side == side)
  for at in 0..chosen.size { chosen[at].name = "{prefix}{(at + 1).zero_pad(3)}" }
  chosen
}

fn Inventor.anywhere(edit self) -> Point {
  Point { east: width * (@rng.float() - 0.5), north: height * (@rng.float() - 0.5) }
}

fn Inventor.scatter(edit self, sigma: F64) -> Point {
  Point { east: sigma * @rng.normal(), north: sigma * @rng.normal() }
}

fn Inventor.add_galaxy(edit self, at: Point) {
  fate =
    Fate.all[@rng.weighted(Fate.all.map(it => it.weight)) else panic("the weights are positive")]
  radius = 1.2 + 4.0 * @rng.float().powi(4)
  if fate.marks > 0 { @record(:mark, at, radius) }
  if fate.references > 0 { @record(:reference, at, radius) }
  if fate == :new { @new_galaxies += 1 }
}

// The side that has two records has one at each end of the galaxy.
fn Inventor.add_blend(edit self, marks: Int, references: Int) {
  at = @anywhere()
  arm = Point.toward(math.tau * @rng.float(), if references == 0 { 0.5 } else { 2.8 })
  for (side, count) in [(Side.mark, marks), (Side.reference, references)] {
    if count == 1 { @record(side, at, 7.0) }
    if count == 2 {
      @record(side, at.plus(arm), 2.0)
      @record(side, at.minus(arm), 2.0)
    }
  }

  if references == 0 { @new_galaxies += 1 }
}

// A large galaxy that was marked on an arm, and not at its center.
fn Inventor.add_stray(edit self) {
  at = @anywhere()
  @record(:reference, at, 7.0)
  @record(:mark, at.plus(Point.toward(math.tau * @rng.float(), 4.0)), 2.0)
}

fn Inventor.record(edit self, side: Side, at: Point, radius: F64) {
  if side == :reference or @volunteers.is_empty() { return @add_source(side, at, radius, none) }
  for volunteer in copy @volunteers {
    if @rng.chance(share_noticed) { @add_source(side, at, radius, volunteer) }
  }
}

fn Inventor.add_source(edit self, side: Side, at: Point, radius: F64, volunteer: Text?) {
  sigma = if side == :mark { 10 * @rng.between(45, 95) } else { 10 * @rng.between(15, 35) }
  shift = if side == :mark { @offset } else { Point {} }
  error = @scatter(sky.in_arcseconds(sigma))
  position = @chart.position(at.plus(shift).plus(error))
  @sources.push(Source {
    name: "",
    side,
    position,
    sigma,
    radius: sky.from_degrees(radius / 3600.0),
    volunteer,
  })
}
