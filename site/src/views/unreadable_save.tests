import json
import random
import test_tabs { css, open_tab, wait }
import ../samples
import ../testing/acting { enter }
import ../testing/opening { store_save }
import ../testing/reading { example_headlines, headlines }

with test_tabs

test "a damaged save is reported, and can be downloaded to be mended" {
  tab = open_tab("/")
  store_save(tab, "\{")
  tab.reload()
  expect tab.has_text(css(".alert"), "can't be read") and headlines(tab) == example_headlines
  tab.click("Download what was saved")
  expect tab.downloads()[0].text() == "\{"
  tab.click("Discard it")
  tab.click("Discard")
  expect tab.count(css(".alert")) == 0
  tab.reload()
  expect tab.count(css(".alert")) == 0
}

test "whatever can't be read stays on offer through edits and reloads, until it's discarded" {
  sound = json.encode(samples.round_trip)
  damaged = each(
    "{sound.first_bytes(900)}",
    sound.replace(`"quantity":4`, `"quantity":-4`),
    sound.replace(`"thermal"`, `"life_support"`),
  )

  tab = open_tab("/")
  store_save(tab, damaged)
  enter(tab, "Tank size", "800")
  expect tab.is_visible("Download what was saved")
  tab.reload()
  tab.click("Download what was saved")
  expect tab.downloads()[0].text() == damaged
  tab.click("Discard it")
  tab.click("Discard")
  expect not tab.is_visible("Download what was saved")
  tab.reload()
  expect not tab.is_visible("Download what was saved") and tab.value("Tank size") == "800.000"
}

test "of two saves that couldn't be read, the later one is downloaded" {
  tab = open_tab("/")
  for (damaged, payload) in [(`{"name":"one"`, "120"), (`{"name":"two"`, "130")] {
    store_save(tab, damaged)
    tab.reload()
    enter(tab, "Booked payload", payload)
  }

  tab.click("Download what was saved")
  tab.reload()
  tab.click("Download what was saved")
  expect tab.downloads().map(file => file.text()) == [`{"name":"two"`, `{"name":"two"`]
  tab.click("Discard it")
  tab.click("Discard")
  expect tab.count(css(".alert")) == 0
}

test "through any damage, edits, reloads and discards, the latest unreadable save is on offer" {
  set_time_limit(3m)
  var rng = random.new(each(1, 2, 3))
  tab = open_tab("/")
  var latest: Text? = none
  for step in 1..=24 {
    match rng.below(8) {
      0..=2 => {
        damaged = ["\{", "[", "", "Step {step}"][rng.below(4)]
        store_save(tab, damaged)
        latest = damaged
      }
      3..=5 => enter(tab, "Booked payload", "{step}")
      6 => tab.reload()
      else => if latest.take() is not none {
        tab.click("Discard it")
        tab.click("Discard")
      }
    }

    expect tab.count(css(".alert")) == if latest is none { 0 } else { 1 }
    if latest is some(text) {
      // Chromium drops a page's downloads after ten in a second.
      wait(2s)
      tab.click("Download what was saved")
      expect tab.downloads().last()?.text() == text
    }
  }
}

test "the latest is found among the unreadable saves that the page used to let pile up" {
  tab = open_tab("/")
  tab.store(:unsent, "lander.unread", "Save 1")
  for number in 2..=10 {
    tab.store(:unsent, "lander.unread.{number}", "Save {number}")
  }

  tab.click("Download what was saved")
  expect tab.downloads()[0].text() == "Save 10"
  tab.click("Discard it")
  tab.click("Discard")
  expect tab.stored_keys(:unsent).is_empty()
}
