// Stored routes and plots that can't be read.
import test_tabs { TabStorageArea, css, open_tab, role }
import ./page_steps { open_planner, save_corner }
import ./storage_steps { work }

with test_tabs

const routes_notice = "The stored routes couldn't be read"

test "stored routes that can't be read are reported, and saving still works" {
  tab = open_planner()
  tab.click("Save this route")
  expect not tab.screen().contains(routes_notice)
  text = tab.stored(:unsent, "logbooks") else panic("the route was saved")
  (before, after) = text.cut_text(`"full"`)
  tab.store(:unsent, "logbooks", before + `"brisk"` + (after else panic("it has a leg at Full")))
  tab.reload()
  expect tab.screen().contains(routes_notice) and not tab.screen().contains("Save a few routes")

  save_corner(tab, "fuel")
  tab.reload()
  expect tab.texts(css(".saved .origin")) == ["100% fuel, 0% time, 0% calm"]
  expect not tab.screen().contains(routes_notice)
}

test "any damage to the routes or the plots is reported, whichever page stored them" {
  (area, key) = (each(TabStorageArea.local, :unsent), each("logbooks", "plots"))
  tab = open_tab("/")
  (part, notice) = if key == "plots" {
    (`["crossing",[["wait"]]]`, "The stored plots couldn't be read")
  } else {
    (
      `["crossing",{"entries":[{"letter":"a","orders":[]},{"letter":"b","orders":["wait"]}]}]`,
      routes_notice,
    )
  }

  whole = `{"by_voyage":[` + part + "]}"
  for damaged in ["", "null", whole[..whole.size / 2], whole.replace("crossing", "atlantis")] {
    tab.store(area, key, damaged)
    expect tab.texts(role(:alert)).map(text => text.starts_with(notice)) == [true]
  }

  tab.store(area, key, whole)
  expect tab.texts(role(:alert)).is_empty() and work(tab) != ([], none)
}
