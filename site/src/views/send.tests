import test_tabs { BrowserTab, css, open_blank_tab, open_tab, wait }
import ./pages { come_back_after, open_with, send_from, totals, weekend }

with test_tabs

fn weekend_link() -> Text {
  customer = open_with(weekend)
  customer.click("Send")
  customer.type("Your name (optional)", "Mrs Adébáyọ̀")
  customer.click("Copy link")
  address = customer.value("Link")
  code = address.cut('#').1 else ""
  expect customer.copied() == address and address.starts_with("http")
  expect (customer.attribute("WhatsApp", "href") else "").ends_with("%23{code}")
  customer.close()
  "/#{code}"
}

test "the electrician sees the customer's figures, days later and in another time zone" {
  address = weekend_link()
  wait(72h)
  electrician = open_blank_tab(browser: "electrician")
  electrician.set_time_zone("Asia/Tokyo")
  electrician.visit(address)
  expect electrician.is_visible("This is Mrs Adébáyọ̀’s diary.")
  electrician.click("Pattern")
  expect electrician.is_visible("Sat 27 Feb, 12:00 am to Mon 1 Mar, 9:00 am")
  expect electrician.texts(css(".totals dt + dd")) == ["30 h", "14 h 15 min", "3 h 45 min", "9 h"]
  expect electrician.stored(:unsent, "diary") is none
}

test "a link that was cut short shows no diary at all" {
  address = weekend_link()
  tab = open_blank_tab()
  for size in "/#d".size..address.size {
    tab.visit(address.first_bytes(size))
    expect tab.is_visible("This link can’t be read") and not tab.is_visible("Pattern")
  }

  tab.click("Back to my diary")
  expect tab.is_visible("Pattern")
}

test "a link that stops at its first dot doesn't pass the reader's diary off as the sender's" {
  electrician = open_with(weekend)
  electrician.visit("/#diary")
  expect electrician.is_visible("This link can’t be read") and not electrician.is_visible("Pattern")
}

test "there's nothing to send from an empty diary" { expect open_tab("/").is_disabled("Send") }

test "a backup replaces the diary only after a yes, and can be carried on" {
  phone = open_tab(weekend_link(), browser: "new phone")
  phone.click("Make it my diary")
  phone.click("Cancel")
  expect phone.stored(:unsent, "diary") is none
  phone.click("Make it my diary")
  phone.click("Replace mine")
  wait(20m)
  phone.click("Light off")
  wait(15m)
  phone.click("Pattern")
  expect phone.texts(css(".totals dt + dd")) == ["30 h", "14 h 15 min", "4 h", "9 h 20 min"]
}

fn entries(tab: BrowserTab) -> List<Text> { tab.texts(css(".entries tbody tr > :nth-child(-n+3)")) }

test "a link, and the diary restored from it, list the customer's own entries" {
  (away, no_power, unknown) = each((2h, "6 h 15 min", "9 h"), (13h, "4 h 15 min", "22 h"))
  var customer = open_with(weekend)
  customer.click("Light off")
  customer.click("Tapped late by 30 min")
  customer = come_back_after(customer, away)
  listed = entries(customer)
  expect listed.size == 11 * 3 and listed[3] == "No power rough"

  other = send_from(customer)
  expect entries(other) == listed
  expect totals(other) == ["29 h 30 min", "14 h 15 min", no_power, unknown]
  other.click("Make it my diary")
  other.click("Replace mine")
  other.reload()
  expect other.is_visible("What’s on right now?") and entries(other) == listed
}

test "a link holds the whole diary, whichever period is chosen" {
  customer = open_with([(:generator, 60), (:grid, 7 * 24 * 60)])
  customer.click("Pattern")
  customer.click("7 days")
  other = send_from(customer)
  expect totals(other) == ["168 h", "1 h", "0 min", "0 min"]
}

test "an electrician who keeps a diary sees the customer's, and then his own as it was" {
  address = weekend_link()
  electrician = open_tab("/", browser: "electrician")
  electrician.click("Generator on")
  wait(10m)
  electrician.visit(address)
  expect totals(electrician) == ["30 h", "14 h 15 min", "3 h 45 min", "9 h"]
  electrician.click("Back to my diary")
  expect totals(electrician) == ["0 min", "10 min", "0 min", "0 min"]
}
