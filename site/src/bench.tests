import test_tabs { BrowserTab, css, open_tab, role, wait }
import ./helpers { figures, fill, open_bowl, warnings }

with test_tabs

test "every example can be made as it stands" {
  tab = open_bowl()
  heights = ["148.1 mm", "78.4 mm", "246.9 mm", "482.1 mm"]
  for i, example in Example.all {
    tab.click(example.label)
    expect figures(tab)[0] == heights[i]
    expect warnings(tab).is_empty() and tab.count(css(".problem")) == 0
  }
}

test "an example keeps the smith's own sheet, and can be undone" {
  tab = open_tab("/")
  fill(tab, [("Capacity", "3"), ("Sheet length", "2000")])
  tab.click("Kazan · cauldron")
  expect tab.value("Capacity") == "120" and tab.value("Sheet length") == "2000"

  // The second click changes nothing, so it has nothing to undo.
  tab.click("Kazan · cauldron")
  tab.click("Undo")
  expect tab.value("Capacity") == "3" and tab.is_checked("Has a spout")
}

test "Undo is still offered after 9 seconds, and is gone after 11" {
  tab = open_tab("/")
  tab.click("Kazan · cauldron")
  wait(9s)
  expect tab.is_visible("Undo")
  wait(2s)
  expect not tab.is_visible("Undo")
}

test "undoing an example keeps a sheet that was typed since" {
  tab = open_tab("/")
  tab.click("Kazan · cauldron")
  tab.type("Sheet length", "800")
  tab.click("Undo")
  expect tab.value("Capacity") == "2" and tab.value("Sheet length") == "800"
}

test "Undo restores every field that examples fill in, and leaves every other as it is" {
  set_time_limit(120s)
  var filled = Form { unknown: :height, has_spout: true, texts: Map() }
  for example in Example.all { example.fill_in(edit filled) }

  tab = open_tab("/")
  fields = Field.all.filter(field => field != :height)
  before = fields.map(field => tab.value(field.label))
  tab.click("Sulama kabı · watering can")
  for field in fields { tab.type(field.label, "0") }
  tab.click("Find base")
  tab.click("Has a spout")
  tab.click("Undo")
  for i, field in fields {
    expect tab.value(field.label) == if filled.texts.has(field) { before[i] } else { "0" }
  }
}

// The can holds 0.785398 L, and 0.785 would give it a mouth of 99.9. The pan is 17.684 deep, and
// at 17.7 it holds 5.00456 L, where 5 would give it a mouth of 599.5 and 5.005 one of 600.1.
test "a straight pot stays straight when another of its measures is found" {
  tab = open_bowl()
  fill(tab, [("Height", "100"), ("Base", "100"), ("Mouth", "100")])
  tab.click("Find mouth")
  expect figures(tab)[0] == "100.0 mm" and tab.value("Capacity") == "0.7854"

  tab.click("Find height")
  fill(tab, [("Capacity", "5"), ("Base", "600"), ("Mouth", "600")])
  tab.click("Find mouth")
  expect figures(tab)[0] == "600.0 mm" and tab.value("Capacity") == "5.0046"

  fill(tab, [("Capacity", "0.5352"), ("Height", "100"), ("Base", "82.55")])
  tab.click("Find height")
  expect tab.value("Mouth") == "82.55" and tab.is_visible("A true rectangle")
}

test "a mistake in another field doesn't bring back an earlier pot's answer" {
  tab = open_tab("/")
  fill(tab, [("Thickness", ""), ("Capacity", "3")])
  tab.click("Find base")
  tab.type("Thickness", "1")
  expect tab.value("Height") == "222.1" and figures(tab)[0] == "160.0 mm"
}

test "the order is still there after a reload, even if it's half typed" {
  tab = open_bowl()
  before = figures(tab)
  tab.reload()
  expect figures(tab) == before

  tab.type("Base", "1")
  tab.reload()
  expect tab.value("Base") == "1"
  expect tab.texts(role(:alert)) == ["Base needs a number from 10 to 2000."]
  tab.type("Base", "118")
  expect figures(tab) == before
}

test "two tabs keep their own pots" {
  (first, second) = (open_tab("/"), open_tab("/"))
  first.type("Capacity", "3")
  second.type("Base", "100")
  expect figures(first)[0] == "222.1 mm" and figures(second)[0] == "254.6 mm"
}

test "a tab that's reloaded keeps its pot, though another was typed in since" {
  (first, second) = (open_tab("/"), open_tab("/"))
  first.type("Capacity", "3")
  second.type("Base", "100")
  first.reload()
  expect figures(first)[0] == "222.1 mm"
}

// Each tab is reloaded before anything's typed in it, after its own typing, and after the others'.
test "only typing in a tab changes its order, and a new tab starts from the last that was typed" {
  set_time_limit(120s)
  var tabs = List<BrowserTab>(), capacities = List<Text>(), last = "2"
  for round in 0..3 {
    tabs.push(open_tab("/"))
    capacities.push(last)
    typist = round / 2
    last = "{3 + round}"
    tabs[typist].type("Capacity", last)
    capacities[typist] = last
    for i, tab in tabs {
      tab.reload()
      expect tab.value("Capacity") == capacities[i]
    }
  }

  expect open_tab("/").value("Capacity") == last
}

test "the page works when its storage is damaged or full" {
  tab = open_tab("/")
  tab.store(:local, "order", "\{broken")
  tab.store(:session, "tab-order", "\{broken")
  tab.reload()
  expect figures(tab)[0] == "148.1 mm"
  tab.set_storage_full(true)
  tab.type("Capacity", "3")
  expect figures(tab)[0] == "222.1 mm"
}

fn batch_entries(tab: BrowserTab) -> List<Text> { [tab.value("Pots"), tab.value("Gap")] }

test "Pots and Gap outlast a reload, an example and its undoing" {
  tab = open_tab("/")
  expect batch_entries(tab) == ["1", "2"]
  fill(tab, [("Pots", "6"), ("Gap", "3")])
  tab.reload()
  expect batch_entries(tab) == ["6", "3"]
  tab.click("Cezve · coffee pot")
  expect batch_entries(tab) == ["6", "3"]
  tab.click("Undo")
  expect batch_entries(tab) == ["6", "3"] and tab.value("Capacity") == "2"

  tab.type("Pots", "")
  tab.reload()
  expect batch_entries(tab) == ["", "3"]
}

test "an order that was kept before there were batches opens as it was, for one pot" {
  kept = `{"unknown":"height","has_spout":false,"texts":[["sheet_length","800"],`
    + `["sheet_width","600"],["compass_reach","450"],["seam","5"],["flange","6"],["rim","8"],`
    + `["capacity","3"],["base","160"],["mouth","100"],["thickness","0.8"]]}`
  reloaded = open_tab("/")
  reloaded.store(:session, "tab-order", kept)
  reloaded.reload()
  reloaded.store(:local, "order", kept)
  for tab in [reloaded, open_tab("/")] {
    expect figures(tab)[0] == "222.1 mm" and tab.value("Sheet length") == "800"
    expect batch_entries(tab) == ["1", "2"] and tab.count(role(:alert)) == 0
  }
}

test "Snip outlasts a reload, an example and its undoing" {
  tab = open_tab("/")
  expect tab.value("Snip") == "0"
  tab.type("Snip", "10")
  tab.reload()
  expect tab.value("Snip") == "10"
  tab.click("Cezve · coffee pot")
  expect tab.value("Snip") == "10"
  tab.click("Undo")
  expect tab.value("Snip") == "10" and tab.value("Capacity") == "2"
}

test "an order that was kept before there were snips opens as it was, with none" {
  kept = `{"unknown":"height","has_spout":false,"texts":[["sheet_length","800"],`
    + `["sheet_width","600"],["compass_reach","450"],["seam","5"],["flange","6"],["rim","8"],`
    + `["capacity","3"],["base","160"],["mouth","100"],["thickness","0.8"],`
    + `["pots","6"],["gap","3"]]}`
  reloaded = open_tab("/")
  reloaded.store(:session, "tab-order", kept)
  reloaded.reload()
  reloaded.store(:local, "order", kept)
  for tab in [reloaded, open_tab("/")] {
    expect figures(tab)[0] == "222.1 mm" and batch_entries(tab) == ["6", "3"]
    expect tab.value("Snip") == "0" and tab.count(role(:alert)) == 0
  }
}
