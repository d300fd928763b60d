// The whole page, on fields in which volunteers clicked twice.
import test_tabs { BrowserTab, css }
import ./fixtures { mark_by, rounds_on_121, unsigned }
import ./page_steps { counts, exported, open_field }
import ./source { Source }

with test_tabs

fn open_with(changes: [Source]) -> BrowserTab {
  open_field(sources: rounds_on_121(changes: changes))
}

// What Checks and the export say of repeats.
fn repeats_in(tab: BrowserTab) -> List<Text> {
  tab.click("Checks")
  tab.texts(css(".repeats strong"))
    + exported(tab).lines().filter(it => it.contains("repeat")).map(it => "{it}")
}

const one_repeat: List<Text> = ["1 mark is a repeat", "# repeated_clicks = 1"]

const center_again = mark_by("a", "Again", 0.0, north: 0.3)

test "Checks and the export count the repeats, if there are any" {
  expect repeats_in(open_with([])).is_empty()
  expect repeats_in(open_with([center_again])) == one_repeat
}

test "without the volunteer column there are no repeats" {
  tab = open_field(sources: unsigned(rounds_on_121(changes: [center_again])))
  expect counts(tab) == "1 122 0 0" and repeats_in(tab).is_empty()
}
