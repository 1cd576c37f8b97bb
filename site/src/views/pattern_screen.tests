import test_tabs { css }
import ./pages { box, open_with, pieces, weekend }

with test_tabs

test "each box is divided as its hour was" {
  tab = open_with(weekend)
  tab.click("Pattern")
  expect pieces(tab, box(7, 18)) == ["generator 15", "no_power 45"]
  expect pieces(tab, box(6, 12)) == ["unknown 60"]
  expect pieces(tab, box(0, 7)) == ["grid 120", "no_power 60"]
  expect pieces(tab, box(1, 9)) == []
}

test "a box is read by a tap or by the arrow keys, which stop at the edges" {
  tab = open_with(weekend)
  tab.click("Pattern")
  tab.click(css(box(7, 18)))
  expect tab.texts(css(".reading > *"))
    == ["Sundays, 6 pm to 7 pm", "Grid 0%", "Generator 25%", "No power 75%", "Unknown 0%"]
  for key in ["down", "up", "left"] { tab.press_in(css(".hours"), key) }
  expect tab.texts(css(".reading > *"))
    == ["Saturdays, 5 pm to 6 pm", "Grid 0%", "Generator 0%", "No power 0%", "Unknown 100%"]
  tab.press_in(css(".hours"), "up")
  expect tab.is_visible("This hour isn’t in the period.")
}

test "each weekday has its own totals" {
  tab = open_with(weekend)
  tab.click("Pattern")
  expect tab.texts(css(".weekdays tbody tr > *"))[..5]
    == ["Monday", "9 h", "0 min", "0 min", "0 min"]
  expect tab.texts(css(".weekdays tbody tr > *"))[25..] == [
    "Saturday", "6 h", "6 h", "3 h", "9 h",
    "Sunday", "15 h", "8 h 15 min", "45 min", "0 min",
  ]
}

test "on a wide screen, Day begins where the days under it do" {
  tab = open_with(weekend)
  tab.resize(1200, 800)
  tab.click("Pattern")
  word = tab.bounding_box(css(".weekdays th:first-child button > span", text: "Day"))
  monday = tab.bounding_box(css(".weekdays tbody tr > *", text: "Monday"))
  expect (word.x - monday.x).abs() < 1.0
}

test "on a small phone, a year's totals by weekday are one table that fits the screen" {
  tab = open_with([
    (:grid, 150_001), (:generator, 130_007), (:unknown, 120_011), (:no_power, 125_013),
  ])
  tab.resize(320, 640)
  tab.click("Pattern")
  tab.click("Generator")
  card = tab.bounding_box(css(".weekdays"))
  expect card.height < 450.0
  for cell in tab.bounding_boxes(css(".weekdays tr > :last-child")) {
    expect cell.x + cell.width <= card.x + card.width - 16.0
  }

  expect tab.texts(css(".weekdays tbody tr > :first-child")).sorted()
    == ["Fri", "Mon", "Sat", "Sun", "Thu", "Tue", "Wed"]
}
