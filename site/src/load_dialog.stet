// The dialog in which the scientist chooses her two files.
import browser
import uploads
import widgets/dialog
import ./describing
import ./field { Field }
import ./session
import ./sky
import ./source { Side, Uncertainty }
import ./source_file { Contents }
import ./statistics
import ./wording

const most_bytes = 50_000_000

type Arcseconds = F64 where 0.001 <= it <= 3600.0, "Give from 0.001 to 3600 arcseconds."

// `text` is none if the file couldn't be read.
data Choice { name: Text, text: Text? }

// What has been entered for one side.
data Slot { side: Side, assumed_sigma: Arcseconds, choice: Choice? = none }

type Parsed = waiting | refused(Text) | ready(Contents)

table noun_of(side: Side) -> Str {
  :mark      => "marks"
  :reference => "catalog"
}

fn parse(slot: Slot) -> Parsed {
  choice = slot.choice else return :waiting
  text = choice.text else return :refused("It isn't a UTF-8 text file of up to 50 MB.")
  sigma: Uncertainty = sky.from_degrees(slot.assumed_sigma / 3600.0)
  :ready(source_file.read(text, slot.side, sigma) catch problem {
    return :refused(problem.message)
  })
}

pub view LoadDialog(on.close) {
  var marks = Slot { side: :mark, assumed_sigma: 1.0 }
  var catalog = Slot { side: :reference, assumed_sigma: 0.3 }

  live parsed_marks = parse(@marks)
  live parsed_catalog = parse(@catalog)
  live chosen: Field? = match (@parsed_marks, @parsed_catalog) {
    (:ready(a), :ready(b)) => Field {
      title: @marks.choice?.name else "",
      sources: a.sources + b.sources,
    }
    else => none
  }

  live is_too_crowded = @chosen?.is_hopelessly_crowded() else false

  fn finish() {
    session.open(@chosen else return)
    on.close()
  }

  <dialog.Dialog class="loading" aria-label="Load files" on.close={on.close()}>
    <form on.submit={finish()}>
      <h2>"Load your own field"</h2>
      <p class="muted">
        "Each file is a CSV with the columns " <code>"ra"</code> " and " <code>"dec"</code>
        ", in degrees or as 12:30:00 and -05:15:00. It may also have " <code>"id"</code> ", "
        <code>"sigma"</code> " and " <code>"radius"</code>
        ". The last two are in arcseconds. Marks may say who made them, under "
        <code>"volunteer"</code> " or " <code>"user_name"</code> ". Nothing leaves this browser."
      </p>
      <div class="slots">
        <FileSlot title="Volunteers' marks" slot={edit @marks} parsed={@parsed_marks}/>
        <FileSlot title="Reference catalog" slot={edit @catalog} parsed={@parsed_catalog}/>
      </div>
      if @is_too_crowded {
        <p class="alert danger" role="alert">
          "The average mark could be any of more than 50 objects. "
          "Check that sigma and radius are in arcseconds."
        </p>
      }
      if describing.loss_of(session.work) is some(warning) {
        <p class="alert warning">{warning}</p>
      }
      <footer>
        <button type="button" on.click={on.close()}>"Cancel"</button>
        <button class="primary" disabled={@chosen is none or @is_too_crowded}>"Match them"</button>
      </footer>
    </form>
  </dialog.Dialog>
}

view FileSlot(title: Str, edit slot: Slot, parsed: Parsed) {
  live noun = noun_of(@slot.side)

  action choose(file: File) {
    restart if running

    text = if Files.size(file) <= most_bytes { await Files.read_text(file) } else { none }
    @slot.choice = Choice { name: Files.name(file), text }
  }

  fn download_example() {
    Files.download(File([source_file.write(session.field.side(@slot.side))], "{@noun}.csv"))
  }

  <uploads.DropZone
    class="slot {@slot.side.name}"
    on.files={if value.first() is some(file) { choose(file) }}
  >
    <h3><i class="dot {@slot.side.name}"></i>{title}</h3>
    <Status file_name={@slot.choice?.name else ""} parsed={parsed}/>
    if parsed is :ready(contents) and contents.assumed > 0 {
      <label>
        "Sigma for the {contents.assumed.with_commas()} with none, in arcseconds"
        <input inputmode="decimal" required value={edit @slot.assumed_sigma}/>
      </label>
    }
    <uploads.FileButton multiple={false} on.files={if value.first() is some(file) { choose(file) }}>
      "Choose {@noun}…"
    </uploads.FileButton>
    <button type="button" class="link small" on.click={download_example()}>
      "Save the open field's {@noun} as an example"
    </button>
  </uploads.DropZone>
}

view Status(file_name: Str, parsed: Parsed) {
  <p class="state" role="status">
    match parsed {
      :waiting => <span class="muted">"Drop a file here."</span>
      :refused(message) => <span class="danger">"{file_name} wasn't loaded. {message}"</span>
      :ready(contents) => {
        "{file_name} has {overview(contents)}."

        // A column called "err" may be a magnitude's.
        if contents.sigma_heading is some(heading) { " Sigma comes from the column “{heading}”." }
        if contents.volunteer_heading is some(heading) {
          count = Set.of(contents.sources.map(it => it.volunteer)).size
          " The column “{heading}” names {count.with_noun("volunteer", "volunteers")}."
        }
      }
    }
  </p>
}

// The typical sigma is shown so that a column in the wrong units is noticed.
fn overview(contents: Contents) -> Text {
  typical = statistics.median(contents.sources.map(it => sky.in_arcseconds(it.sigma))) else 0.0
  positions = contents.sources.size.with_noun("position", "positions")
  "{positions}, with a typical sigma of {wording.arcseconds(typical, places: 3)}"
}
