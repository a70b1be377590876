// A binder that has findings, through the page.
import test_tabs { css }
import server/scenarios
import ./helpers {
  add_binder, coded, described, inspect, missing, open_list, press_confirm, publish_wording,
  unusable,
}
import ./main { play }
import ./overview
import ./sample_handbook { binder_at }

with scenarios, test_tabs

test "a binder with findings needs repair until its keeper confirms the list that mends it" {
  play(() => {
    (chief, jan, id) = binder_at(2)
    _ = add_binder(chief, "Zabrze", none, 2)
    inspect(jan, id, [missing("1"), coded("2", "8aa04b"), coded("3", "B2168E"), unusable("4")])
    office = chief.open_tab("/")
    expect office.texts(css(".stats dd")) == ["2", "1 of 2", "0", "3"]
    expect office.texts(css("tbody tr"))[0]
      .contains("Revision 2 Needs repair: 4 findings 4 out, 3 in")
    office.click("Bytom")
    expect office.is_visible("Repair at revision 2") and office.is_disabled("Page 4 done")

    tab = jan.open_tab("/")
    expect tab.texts(css(".is-behind")) == [
      "Bytom Duty room Revision 2 Needs repair: 4 findings Last inspection: Mar 1, 2027 Pages to swap: 4 out, 3 in",
    ]
    tab.click(css(".cover"))
    expect tab.texts(css(".standing")) == ["Revision 2 Needs repair: 4 findings"]
    expect tab.is_visible("You'll take out 4 pages and put in 3 pages.")
    tab.click("Open the list")
    expect tab.texts(css(".glance > div"))
      == ["4 pages to take out 1 2 3 4", "3 pages to put in 1 2 4"]
    for is_printing in [true, false] {
      tab.set_printing(is_printing)
      expect tab.texts(css(".instruction > header")) == [
        "1 Replace Found at inspection Alarm Done",
        "2 Replace Found at inspection Fire Done",
        "3 Take out Found at inspection Flood Done",
        "4 Replace Found at inspection Gas Done",
      ]
      expect tab.texts(css(".move")) == [
        "Take out any sheet numbered 1, if there is one.",
        "Put in the sheet with code 99E8D0, at the front.",
        "Take out the sheet with code 8AA04B.",
        "Put in the sheet with code C75EA7, after page 1A.",
        "Take out the sheet with code B2168E.",
        "Take out every sheet numbered 4.",
        "Put in the sheet with code E541DF, after page 2.",
      ]
    }

    for label in ["Put this list away", "Yes, I've moved nothing"] { tab.click(label) }
    expect tab.is_visible("One list repairs this binder") and not tab.is_visible("Up to date")
    tab.click("Open the list")
    press_confirm(tab, 2)
    expect tab.texts(css(".standing")) == ["Revision 2 Up to date"]
  })
}

test "a keeper who is also behind can take both at once, or just repair" {
  play(() => {
    (_, jan, id) = binder_at(1)
    inspect(jan, id, [missing("2"), unusable("3")])
    tab = jan.open_tab("/binders/{id}")
    expect tab.texts(css(".standing"))
      == ["Revision 1 Needs repair: 2 findings 1 revision behind since Mar 1, 2027"]
    tab.click("Open the list")
    expect tab.texts(css(".instruction > header")) == [
      "1A Put in Muster Done",
      "2 Replace Found at inspection Fire Done",
      "3 Take out Found at inspection Done",
    ]

    for label in ["Put this list away", "Yes, I've moved nothing"] { tab.click(label) }
    tab.click("Stop at revision 1")
    expect tab.texts(css(".incoming p")) == ["Use water.", "Climb."]
    press_confirm(tab, 1)
    expect tab.texts(css(".standing")) == ["Revision 1 1 revision behind since Mar 1, 2027"]
    expect not tab.is_visible("Stop at revision 1")
  })
}

test "a list that stops short mends the findings too, while the overview counts to the latest" {
  play(() => {
    (chief, jan, id) = binder_at(1)
    publish_wording(chief, "4", "Withdraw.")
    inspect(jan, id, [missing("1"), unusable("3")])
    tab = jan.open_tab("/binders/{id}")
    tab.click("Stop at revision 2")
    expect tab.texts(css(".move")) == [
      "Take out any sheet numbered 1, if there is one.",
      "Put in the sheet with code 99E8D0, at the front.",
      "Put in the sheet with code 3EA4B9, after page 1.",
      "Take out the sheet with code 8AA04B.",
      "Put in the sheet with code C75EA7, after page 1A.",
      "Take out every sheet numbered 3.",
    ]

    tab.click("Page 1 done")
    office = chief.open_tab("/")
    expect office.has_text(css("tbody"), "Swapping to revision 2: 1 of 4 done")
    expect office.has_text(css("tbody"), "4 out, 4 in")
  })
}

// A sheet that was found missing may be back in the binder by the time that a list is followed.
test "a list takes out any sheet with a missing page's number, even if none goes in there" {
  play(() => {
    (chief, jan, id) = binder_at(1)
    inspect(jan, id, [missing("2"), missing("3"), missing("4")])
    expect chief.open_tab("/").has_text(css("tbody"), "3 out, 3 in")
    tab = jan.open_tab("/binders/{id}")
    expect tab.is_visible("You'll take out 3 pages and put in 3 pages.")
    tab.click("Open the list")
    for is_printing in [true, false] {
      tab.set_printing(is_printing)
      expect tab.texts(css(".glance > div"))
        == ["3 pages to take out 2 3 4", "3 pages to put in 1A 2 4"]
      expect tab.texts(css(".instruction .page-number")) == ["1A", "2", "3", "4"]
      expect tab.texts(css(".move")) == [
        "Put in the sheet with code 3EA4B9, after page 1.",
        "Take out any sheet numbered 2, if there is one.",
        "Put in the sheet with code C75EA7, after page 1A.",
        "Take out any sheet numbered 3, if there is one.",
        "Take out any sheet numbered 4, if there is one.",
        "Put in the sheet with code E541DF, after page 2.",
      ]
    }

    tab.click("Page 3 done")
    expect tab.is_visible("1 of 4 done")
    press_confirm(tab, 2)
    expect tab.texts(css(".standing")) == ["Revision 2 Up to date"]
  })
}

test "a list that only repairs takes it out too, and the finding is still called missing" {
  play(() => {
    (chief, jan, id) = binder_at(1)
    inspect(jan, id, [missing("2")])
    expect described(chief.send(Server.overview.list())[0].findings) == ["2 missing"]
    tab = jan.open_tab("/binders/{id}")
    tab.click("Stop at revision 1")
    expect tab.texts(css(".move")) == [
      "Take out any sheet numbered 2, if there is one.",
      "Put in the sheet with code 8AA04B, after page 1.",
    ]
    tab.click("Polski")
    expect tab.texts(css(".move"))[0] == "Wyjmij każdą kartkę z numerem 2, jeśli taka jest."
  })
}

test "a binder whose wrong sheet has become right isn't up to date until that's confirmed" {
  play(() => {
    (chief, jan, id) = binder_at(2)
    inspect(jan, id, [coded("2", "8AA04B")])
    publish_wording(chief, "2", "Use water.")
    tab = jan.open_tab("/binders/{id}")
    expect tab.texts(css(".standing"))
      == ["Revision 2 Needs repair: 1 finding 1 revision behind since Mar 1, 2027"]
    tab.click("Open the list")
    expect tab.has_text(css("main"), "there are no pages to swap")
    press_confirm(tab, 3)
    expect tab.texts(css(".standing")) == ["Revision 3 Up to date"]
  })
}

test "the contents mark each finding, and the log keeps them after a correction clears them" {
  play(() => {
    (chief, jan, id) = binder_at(2)
    inspect(jan, id, [missing("1A"), coded("2", "8aa04b"), coded("3", "B2168E"), unusable("4")])
    tab = chief.open_tab("/binders/{id}?tab=contents")
    expect tab.texts(css(".list li")) == [
      "1 Alarm 99E8D0",
      "1A Muster Missing 3EA4B9",
      "2 Fire Has 8AA04B, from revision 1 C75EA7",
      "4 Gas Unusable E541DF",
      "3 Has B2168E, from revision 1",
    ]

    for label in ["Manage", "Correct its record"] { tab.click(label) }
    expect tab.has_text(css("dialog"), "This clears the findings")
    tab.type("Reason", "Mended by hand")
    tab.click("Save")
    expect tab.is_visible("Up to date") and tab.count(css(".list .badge")) == 0
    expect not tab.is_visible("Stray sheets")

    publish_wording(chief, "4", "Withdraw.")
    _ = open_list(jan, id, 3)
    inspect(chief, id, [])
    tab.click("Log")
    expect tab.texts(css(".timeline p")) == [
      "Inspected by Commander: no findings",
      "This closed the open list, and counts as a correction.",
      "Corrected by Commander: Mended by hand",
      "Inspected by jan: 4 findings",
      "Added by Commander",
    ]
    expect tab.texts(css(".finding")) == [
      "1A Missing",
      "2 Has 8AA04B, from revision 1",
      "3 Has B2168E, from revision 1",
      "4 Unusable",
    ]
  })
}
