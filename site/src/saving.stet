// The forms in which a field and the work on it are kept in the browser. They're kept apart, so
// that a decision doesn't rewrite a whole catalog, and the field's id ties them together.
import json { Json }
import ./field { AnswerKey, Field }
import ./source_file
import ./work { Work }

// Each side is kept as CSV, which is less than half the size of JSON.
pub data SavedField { id: Int, title: Text, marks: Text, catalog: Text, answers: AnswerKey? = none }
SavedField is Json

pub data SavedWork { field_id: Int, work: Work, knows_repeats: Bool = false }
SavedWork is Json

pub fn SavedField.of(id: Int, open: Field) -> SavedField {
  SavedField {
    id,
    title: open.title,
    marks: source_file.write(open.side(:mark)),
    catalog: source_file.write(open.side(:reference)),
    answers: open.answers,
  }
}

// It's none if what was saved has been damaged.
pub fn SavedField.field(self) -> Field? {
  sources = (
    source_file.read(@marks, :mark, 1).sources + source_file.read(@catalog, :reference, 1).sources
  ) catch _ {
    return none
  }

  Field { title: @title, sources, answers: @answers }
}

pub fn SavedWork.of(field_id: Int, work: Work) -> SavedWork {
  SavedWork { field_id, work, knows_repeats: true }
}

// Decisions go by the places of sources in their field, so they'd be nonsense in any other.
pub fn SavedWork.work_on(self, field_id: Int) -> Work {
  claim if @field_id == field_id { identical(result, @work) } else { result.decisions.is_empty() }

  if @field_id == field_id { @work } else { Work {} }
}
