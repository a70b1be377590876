// A half-written page keeps its place. The draft has pages 1, 1A, 2 and 4.
import test_tabs { BrowserTab, css }
import server/scenarios { TestClient, wait }
import ./helpers { insert_page, outline_of, remove_page }
import ./main { play }
import ./sample_handbook { binder_at }

with scenarios, test_tabs

const four_pages: List<Text> = ["1 Alarm", "1A Muster", "2 Fire", "4 Gas"]
const is_gone = "The place for this page is gone. Choose another, or type a number."

fn half_write(tab: BrowserTab) {
  tab.type("Title", "Lamps")
  tab.type("Text", "Check them.")
}

fn has_typing(tab: BrowserTab) -> Bool {
  tab.value("Title") == "Lamps" and tab.value("Text") == "Check them."
}

fn look_at(tab: BrowserTab, title: Str) { tab.click(css(".outline a", showing: title)) }

// Leaves the tab on page 4.
fn half_write_after_page_2(chief: TestClient) -> BrowserTab {
  tab = chief.open_tab("/draft")
  tab.click("New page")
  tab.type("Place", "After page 2, Fire")
  half_write(tab)
  look_at(tab, "Gas")
  tab
}

// Returns the number that the page is given.
fn add(tab: BrowserTab) -> Text {
  tab.click("Add to the draft")
  Text(tab.address().strip_prefix("/draft/pages/") else "none")
}

test "a half-written page comes back with its place, and the next is offered the end" {
  play(() => {
    chief = binder_at(1).0
    var tab = half_write_after_page_2(chief)
    if each(true, false) {
      tab.close()
      tab = chief.open_tab("/draft")
    }

    tab.click("New page")
    expect has_typing(tab) and add(tab) == "2A"
    tab.click("New page")
    expect ["Title", "Text", "Place"].map(it => tab.value(it)) == ["", "", "4"]
  })
}

test "inserting a page after another gives the typing a new place" {
  play(() => {
    tab = half_write_after_page_2(binder_at(1).0)
    tab.click("Insert a page after")
    expect has_typing(tab) and add(tab) == "5"
  })
}

test "a page whose place is gone isn't added until it has another, or a number" {
  play(() => {
    chief = binder_at(1).0
    tab = half_write_after_page_2(chief)
    remove_page(chief, "2")
    tab.click("New page")
    wait(15s)
    expect has_typing(tab) and tab.is_visible(is_gone)
    expect add(tab) == "none" and outline_of(chief) == four_pages
    (field, entry, number) = each(("Place", "At the front", "0A"), ("Number", "7", "7"))
    tab.type(field, entry)
    expect not tab.screen().contains(is_gone) and add(tab) == number
  })
}

test "a place that was gone is back once its page is" {
  play(() => {
    chief = binder_at(1).0
    tab = half_write_after_page_2(chief)
    remove_page(chief, "2")
    tab.click("New page")
    wait(15s)
    expect tab.is_visible(is_gone)
    look_at(tab, "Fire")
    for label in ["Undo changes", "New page"] { tab.click(label) }
    expect has_typing(tab) and not tab.screen().contains(is_gone) and add(tab) == "2A"
  })
}

test "an address that names no page has a place that's gone" {
  play(() => {
    chief = binder_at(1).0
    tab = chief.open_tab("/draft/new?after=77")
    expect tab.is_visible(is_gone)
    half_write(tab)
    expect tab.is_visible(is_gone) and add(tab) == "none" and outline_of(chief) == four_pages
  })
}

test "a place comes back behind a typed number, and counts once that's cleared" {
  play(() => {
    tab = binder_at(1).0.open_tab("/draft/pages/1A")
    tab.click("Insert a page after")
    half_write(tab)
    tab.type("Number", "7")
    look_at(tab, "Gas")
    tab.click("New page")
    expect tab.value("Number") == "7" and tab.is_disabled("Place")
    tab.type("Number", "")
    expect add(tab) == "1B"
  })
}

test "with nothing typed, a chosen place comes back, and one from the address doesn't" {
  play(() => {
    tab = binder_at(1).0.open_tab("/draft/pages/1")
    tab.click("Insert a page after")
    expect tab.value("Place") == "1"
    look_at(tab, "Gas")
    tab.click("New page")
    expect tab.value("Place") == "4"

    tab.type("Place", "At the front")
    look_at(tab, "Gas")
    tab.click("New page")
    expect tab.value("Place") == "" and tab.count(css("form .place-notice")) == 0
  })
}

// Typing in the title and the text, as a release that kept no place left it on the device.
fn store_older_typing(tab: BrowserTab) {
  kind = `"{\"kind\":\"text\",\"isOptional\":false,\"names\":[],\"parts\":[],\"rowKey\":null,\"hasPassword\":false}"`
  changes = [("title", "Lamps"), ("body", "Check them.")].map(((part, text)) => {
    `[["PART"],KIND,[0,"","",null,false,[]],[0,"TEXT","TEXT",null,false,[]]]`
      .replace("PART", part)
      .replace("KIND", kind)
      .replace("TEXT", text)
  })

  stored = `{"id":"older","place":"/draft/new#new page","path":"/draft/new","key":"1[]","presets":[],"changes":[CHANGES],"fields":{},"changedAt":1803891600000}`
  tab.store(:unsent, "stet-draft/older", stored.replace("CHANGES", changes.join(",")))
}

test "typing from before places were kept isn't given one by guesswork" {
  play(() => {
    chief = binder_at(1).0
    tab = chief.open_tab("/draft")
    store_older_typing(tab)
    tab.visit("/draft/new")
    expect has_typing(tab) and tab.has_text(css("form"), "isn't known")
    tab.type("Text", "Check them all.")
    if each(true, false) { tab.reload() }
    expect add(tab) == "none" and outline_of(chief) == four_pages
    tab.click("Polski")
    expect tab.has_text(css("form"), "Nie wiadomo, gdzie")
    tab.type("Miejsce", "Za stroną 4, Gas")
    tab.click("English")
    expect tab.value("Place") == "4" and not tab.screen().contains("isn't known")
  })
}

type Start = offered | inserted | chosen_first | chosen_last

type Trip =
  | reload
  | back
  | new_page
  | closed_tab
  | insert_after_2
  | choose_front
  | choose_1
  | retype
  | back_twice

test "however the form is left and reached, the page goes where it was last put" (
  start: Start,
  trips: [Trip; 4],
) {
  set_time_limit(5m)
  play(() => {
    chief = binder_at(1).0
    var tab = chief.open_tab("/draft/pages/1A")
    tab.click(if start == :offered { "New page" } else { "Insert a page after" })
    if start == :chosen_first { tab.type("Place", "1") }
    half_write(tab)
    if start == :chosen_last { tab.type("Place", "1") }
    var place: Text = match start {
      :offered => "4"
      :inserted => "1A"
      :chosen_first | :chosen_last => "1"
    }

    for trip in trips {
      travel(chief, edit tab, trip)
      if trip is :insert_after_2 | :back_twice { place = "2" }
      if trip is :choose_front { place = "" }
      if trip is :choose_1 { place = "1" }
      expect has_typing(tab) and tab.value("Place") == place
    }

    numbers = Map.of(
      [("", "0A"), ("1", "1.1"), ("1A", "1B"), ("2", "2A"), ("4", "5")],
      it => (Text(it.0), Text(it.1)),
    )
    expect add(tab) == numbers[place]
  })
}

fn travel(chief: TestClient, edit tab: BrowserTab, trip: Trip) {
  if trip is :back | :new_page | :insert_after_2 | :back_twice { look_at(tab, "Fire") }

  match trip {
    :reload => tab.reload()
    :back => tab.back()
    :new_page => tab.click("New page")
    :insert_after_2 => tab.click("Insert a page after")
    :choose_front => tab.type("Place", "At the front")
    :choose_1 => tab.type("Place", "1")
    :closed_tab => {
      tab.close()
      tab = chief.open_tab("/draft/new")
    }
    :retype => {
      for field in ["Title", "Text"] { tab.type(field, "") }
      half_write(tab)
    }
    // This ends at the address that the form had before it was given its new place.
    :back_twice => {
      tab.click("Insert a page after")
      for _ in 0..2 { tab.back() }
    }
  }
}

test "a page that's being written at the end stays behind another's, until its form is left" {
  play(() => {
    chief = binder_at(1).0
    tab = chief.open_tab("/draft/new")
    half_write(tab)
    expect insert_page(chief, "4", "Pumps") == "5"
    wait(15s)
    expect tab.value("Place") == "5"
    tab.click("Revisions")
    expect insert_page(chief, "5", "Ropes") == "6"
    tab.back()
    wait(15s)
    expect add(tab) == "5A"
  })
}

test "a page that's being written at the end stays there when the last page is removed" {
  play(() => {
    chief = binder_at(1).0
    tab = chief.open_tab("/draft/new")
    half_write(tab)
    remove_page(chief, "4")
    wait(15s)
    expect tab.value("Place") == "2" and not tab.screen().contains(is_gone) and add(tab) == "5"
  })
}

test "a page that was put after the last one by choice doesn't follow the end" {
  play(() => {
    chief = binder_at(1).0
    tab = chief.open_tab("/draft/new")
    half_write(tab)
    for place in ["After page 2, Fire", "After page 4, Gas"] { tab.type("Place", place) }
    expect insert_page(chief, "4", "Pumps") == "5"
    wait(15s)
    expect tab.value("Place") == "4" and add(tab) == "4A"
  })
}

test "typing that's discarded takes its place with it" {
  play(() => {
    tab = half_write_after_page_2(binder_at(1).0)
    look_at(tab, "Muster")
    (link, number) = each(("New page", "5"), ("Insert a page after", "1B"))
    for label in [link, "Discard"] { tab.click(label) }
    half_write(tab)
    expect add(tab) == number
  })
}
