// A patch of sky with its marks and its catalog.
import ./plane { Plane, Point }
import ./source { Source }

// What an invented field really holds, to check the page's answers against.
pub data AnswerKey { offset: Point, new_galaxies: Size }

pub data Field { title: Text, sources: List<Source>, answers: AnswerKey? = none }

// The chart is centered on the marks, since a catalog often covers much more sky than they do.
pub fn Field.chart(self) -> Plane {
  Plane.around(@sources.filter(it => it.is_mark()).map(it => it.position))
}
