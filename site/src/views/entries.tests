import test_tabs { css, role }
import ./pages { open_with }

with test_tabs

test "entries and gaps are listed newest first, and a gap can be filled in from there" {
  tab = open_with([(:generator, 100), (:unknown, 455), (:grid, 45)])
  expect tab.texts(css(".entries tbody tr > :nth-child(2)")) == [
    "Mon 1 Mar, 8:15 am to 9:00 am",
    "Mon 1 Mar, 12:40 am to 8:15 am",
    "Sun 28 Feb, 11:00 pm to Mon 1 Mar, 12:40 am",
  ]
  expect tab.texts(css(".entries tbody tr > :nth-child(3)"))
    == ["45 min", "7 h 35 min", "1 h 40 min"]
  tab.click("Fill in Mon 1 Mar, 12:40 am")
  tab.click(role(:radio, "No power"))
  tab.click("Save")
  expect tab.texts(css(".entries tbody tr > :nth-child(1)"))
    == ["Grid", "No power rough", "Generator"]
}

test "entries sort by their length" {
  tab = open_with([(:generator, 100), (:unknown, 455), (:grid, 45)])
  tab.click("Length")
  expect tab.texts(css(".entries tbody tr > :nth-child(1)")) == ["Grid", "Generator", "Unknown"]
}

test "on a phone, an entry's times take one line, with no label above them" {
  tab = open_with([(:grid, 60)])
  tab.resize(390, 800)
  expect tab.bounding_box(css(".entries tbody tr > :nth-child(2)")).height < 28.0
}

test "on a wide screen, When begins where the times under it do" {
  tab = open_with([(:grid, 60)])
  tab.resize(1200, 800)
  word = tab.bounding_box(css(".entries th button > span", text: "When"))
  times = tab.bounding_box(css(".entries tbody .when"))
  expect (word.x - times.x).abs() < 1.0
}
