import test_tabs { css, open_tab, role }
import ./helpers { figures, fill, open_bowl, warnings }

with test_tabs

test "every example can be made as it stands" {
  tab = open_bowl()
  heights = ["148.1 mm", "78.4 mm", "246.9 mm", "482.1 mm"]
  for i, example in Example.all {
    tab.click(example.label)
    expect figures(tab)[0] == heights[i]
    expect warnings(tab).is_empty() and tab.count(css(".problem")) == 0
  }
}

test "an example keeps the smith's own sheet, and can be undone" {
  tab = open_tab("/")
  fill(tab, [("Capacity", "3"), ("Sheet length", "2000")])
  tab.click("Kazan · cauldron")
  expect tab.value("Capacity") == "120" and tab.value("Sheet length") == "2000"

  // The second click changes nothing, so it has nothing to undo.
  tab.click("Kazan · cauldron")
  tab.click("Undo")
  expect tab.value("Capacity") == "3" and tab.is_checked("Has a spout")
}

test "the order is still there after a reload, even if it's half typed" {
  tab = open_bowl()
  before = figures(tab)
  tab.reload()
  expect figures(tab) == before

  tab.type("Base", "1")
  tab.reload()
  expect tab.value("Base") == "1"
  expect tab.texts(role(:alert)) == ["Base needs a number from 10 to 2000."]
  tab.type("Base", "118")
  expect figures(tab) == before
}

test "two tabs keep their own pots" {
  (first, second) = (open_tab("/"), open_tab("/"))
  first.type("Capacity", "3")
  second.type("Base", "100")
  expect figures(first)[0] == "222.1 mm" and figures(second)[0] == "254.6 mm"
}

test "the page works when its storage is damaged or full" {
  tab = open_tab("/")
  tab.store(:local, "order", "\{broken")
  tab.reload()
  expect figures(tab)[0] == "148.1 mm"
  tab.set_storage_full(true)
  tab.type("Capacity", "3")
  expect figures(tab)[0] == "222.1 mm"
}
