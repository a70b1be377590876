// A sheet that was found missing may be back in the binder by the time that a list is followed.
import test_tabs { css }
import server/scenarios
import ./helpers { described, inspect, missing, press_confirm }
import ./main { play }
import ./overview
import ./sample_handbook { binder_at }

with scenarios, test_tabs

test "a list takes out any sheet with a missing page's number, even if none goes in there" {
  play(() => {
    (chief, jan, id) = binder_at(1)
    inspect(jan, id, [missing("2"), missing("3"), missing("4")])
    expect chief.open_tab("/").has_text(css("tbody"), "3 out, 3 in")
    tab = jan.open_tab("/binders/{id}")
    expect tab.is_visible("You'll take out 3 pages and put in 3 pages.")
    tab.click("Open the list")
    for is_printing in [true, false] {
      tab.set_printing(is_printing)
      expect tab.texts(css(".glance > div"))
        == ["3 pages to take out 2 3 4", "3 pages to put in 1A 2 4"]
      expect tab.texts(css(".instruction .page-number")) == ["1A", "2", "3", "4"]
      expect tab.texts(css(".move")) == [
        "Put in the sheet with code 3EA4B9, after page 1.",
        "Take out any sheet numbered 2, if there is one.",
        "Put in the sheet with code C75EA7, after page 1A.",
        "Take out any sheet numbered 3, if there is one.",
        "Take out any sheet numbered 4, if there is one.",
        "Put in the sheet with code E541DF, after page 2.",
      ]
    }

    tab.click("Page 3 done")
    expect tab.is_visible("1 of 4 done")
    press_confirm(tab, 2)
    expect tab.texts(css(".standing")) == ["Revision 2 Up to date"]
  })
}

test "a list that only repairs takes it out too, and the finding is still called missing" {
  play(() => {
    (chief, jan, id) = binder_at(1)
    inspect(jan, id, [missing("2")])
    expect described(chief.send(Server.overview.list())[0].findings) == ["2 missing"]
    tab = jan.open_tab("/binders/{id}")
    tab.click("Stop at revision 1")
    expect tab.texts(css(".move")) == [
      "Take out any sheet numbered 2, if there is one.",
      "Put in the sheet with code 8AA04B, after page 1.",
    ]
    tab.click("Polski")
    expect tab.texts(css(".move"))[0] == "Wyjmij każdą kartkę z numerem 2, jeśli taka jest."
  })
}
