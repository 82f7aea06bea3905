// The saved print, across reloads, tabs and damage.
import random
import test_tabs { BrowserTab, becomes_true, css, wait }
import ./island/impression { Impression }
import ./testing/driving {
  fly, fly_at, logged_numbers, open_match, read_log, set_quick_controls, start_new_sheet, text_of,
  wait_for_flights, wait_for_headline,
}
import ./testing/matches { known_flight }
import ./testing/old_records { old_record }
import ./testing/records { record_of }

with test_tabs

// What's said beside the small print, which has to be said beside the enlarged one too.
fn notice(tab: BrowserTab) -> Text {
  small = text_of(tab, "aside > section .unreadable")
  tab.click("Enlarge the print")
  expect text_of(tab, ".gallery .unreadable") == small
  tab.click("Close")
  small
}

type Damage = spared | cut | emptied | overwritten | not_text | field_lost | out_of_range

fn damaged(record: Str, damage: Damage, edit rng: random.Rng) -> List<u8> {
  var bytes = Text(record).into_bytes()
  at = rng.below(bytes.size)
  match damage {
    :spared => {}
    :cut => bytes.truncate(at)
    :emptied => bytes.clear()
    :overwritten => bytes[at] = u8(32 + rng.below(95))
    :not_text => bytes[at] = 0xff
    :field_lost => return record.replace(`"gaps"`, `"gasp"`).into_bytes()
    :out_of_range => return record.replace(`"number":`, `"number":-`).into_bytes()
  }

  bytes
}

type Leaving = reload | close | go_back | reload_in_flight

test "however the page is left, its log is the same afterward, and the next flight is added to it" {
  set_time_limit(120s)
  var tab = open_match(), log = List<Text>()
  for at, leaving in Leaving.all {
    fly_at(tab, 10 * at)
    grown = read_log(tab)
    expect grown.size == at + 1 and grown[..at] == log
    expect grown[at].starts_with("Flight {at + 1} 6 {10 * at}% ")
    log = grown

    match leaving {
      :reload => tab.reload()
      :close => {
        tab.close()
        tab = open_match()
      }
      :go_back => {
        tab.visit("/?match=8")
        tab.back()
      }
      :reload_in_flight => {
        wait_for_headline(tab, "Where were we?")
        tab.reload()
      }
    }

    wait(1s)
    expect read_log(tab) == log
  }
}

test "two tabs that play at once both add to the print, and a new sheet in one is new in both" {
  set_time_limit(120s)
  tabs = [open_match(), open_match()]
  for at, tab in tabs { set_quick_controls(tab, 10 * at) }
  fly(tabs[0])
  wait_for_headline(tabs[1], "The match is on")
  for tab in tabs { tab.click("Pause") }
  for tab in tabs {
    wait_for_flights(tab, 2)
    expect [" 6 0% ", " 6 10% "].all(flown => read_log(tab).any(row => row.contains(flown)))
  }

  for button in ["Enlarge the print", "New sheet", "Start again"] { tabs[0].click(button) }
  expect becomes_true(3s, () => text_of(tabs[1], ".flights") == "Blank until a plane has been")
  tabs[0].reload()
  wait(1s)
  expect read_log(tabs[0]) == []
}

test "the print still builds if the browser won't save it, or what it saved is damaged" {
  set_time_limit(120s)
  tab = open_match()
  is_full = each(true, false)
  if is_full {
    tab.set_storage_full(true)
  } else {
    tab.store_file("print/torn", `{"number":1,"gaps":[`.bytes)
    tab.reload()
  }

  for sharpness in [10, 20] { fly_at(tab, sharpness) }
  wait(250ms)
  expect tab.screen().contains("couldn't be saved") == is_full
  expect read_log(tab).map(row => row.first_bytes(14)) == ["Flight 1 6 10%", "Flight 2 6 20%"]
}

test "a flight that's cut short is told of, and stays saved until a new sheet is agreed to" {
  set_time_limit(120s)
  (tab, torn) = (open_match(), old_record(2).first_bytes(300))
  for number in 1..=6 { tab.store_file("print/{number}", old_record(number).bytes) }
  tab.store_file("print/2", torn.bytes)
  tab.reload()
  wait_for_flights(tab, 5)
  expect notice(tab) == "1 saved flight couldn't be read"
  fly_at(tab, 50)
  tab.click("Pause")
  expect logged_numbers(tab) == "1 3 4 5 6 7"

  for button in ["Enlarge the print", "New sheet", "Cancel", "Close"] { tab.click(button) }
  expect notice(tab) == "1 saved flight couldn't be read"
  expect tab.stored_file("print/2")?.text() == torn

  start_new_sheet(tab)
  expect notice(tab) == ""
  tab.reload()
  wait(1s)
  expect notice(tab) == "" and tab.stored_file("print/2") is none
}

test "with only damaged flights the paper is blank, and a new sheet clears them in every tab" {
  set_time_limit(120s)
  tabs = [open_match(), open_match()]
  for id in ["a", "b"] {
    tabs[0].store_file("print/{id}", old_record(9).first_bytes(300).bytes)
  }

  tabs[0].reload()
  wait(1s)
  for tab in tabs {
    expect text_of(tab, ".flights") == "Blank until a plane has been"
    expect notice(tab) == "2 saved flights couldn't be read"
  }

  start_new_sheet(tabs[0])
  wait(1s)
  expect tabs.all(tab => notice(tab) == "")
}

// An overwritten byte may leave a flight readable.
test "however flights are damaged, each is counted once, and only a new sheet touches any" {
  set_time_limit(180s)
  was_open = each(false, true)
  var rng = random.new(if was_open { 1 } else { 2 }), saved = List<List<u8>>(), readable = 0
  tab = open_match()
  for at in 0..4 * Damage.all.size {
    record = record_of(known_flight(), at + 1)
    bytes = damaged(record, Damage.all[at % Damage.all.size], edit rng)
    if bytes.utf8() is some(text) and json.try_decode<Impression>(text) is not none {
      readable += 1
    }

    if was_open { tab.store_file("print/{at}", record.bytes) }
    tab.store_file("print/{at}", bytes)
    saved.push(bytes)
  }

  if not was_open { tab.reload() }
  fly_at(tab, 50)
  tab.click("Pause")
  expect text_of(tab, ".flights") == "{readable + 1} flights"
  expect notice(tab) == "{saved.size - readable} saved flights couldn't be read"
  for at, bytes in saved { expect tab.stored_file("print/{at}")?.body == bytes }

  start_new_sheet(tab)
  wait(500ms)
  for at in 0..saved.size { expect tab.stored_file("print/{at}") is none }
}

test "a sound print is never said to be damaged, as it loads, grows or is erased" {
  set_time_limit(120s)
  tab = open_match()
  always(
    () => not tab.has_text(css("body"), "couldn't be read"),
    () => {
      for number in 1..=3 { tab.store_file("print/{number}", old_record(number).bytes) }
      tab.reload()
      fly_at(tab, 50)
      expect logged_numbers(tab) == "1 2 3 4"
      start_new_sheet(tab)
      wait(500ms)
    },
  )
}
