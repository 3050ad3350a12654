import json
import test_tabs { BrowserTab, css, open_blank_tab, open_tab, role, wait }
import ../pages { Shares, choose_file, chosen, open_as_colleague, open_lab, save_to_file, shares }
import ../rules/helpers { water_lab }

with test_tabs

test "a lab that's saved to a file can be opened in another browser" {
  tab = open_lab(water_lab(104))
  tab.click("Pin Trimer at High")
  colleague = open_as_colleague(save_to_file(tab))
  expect chosen(colleague) == ["Low", "High", "Low"] and colleague.is_visible("Pinned")
}

test "a file that isn't a lab, or a change of mind, leaves the lab alone" {
  tab = open_lab(water_lab(104))
  choose_file(tab, `{"budget": 3}`)
  expect tab.is_visible("That file isn't a lab that this page saved.")
  tab.click("More")
  tab.click("Load the example")
  tab.click("Cancel")
  expect chosen(tab) == ["High", "Low", "High"] and tab.is_disabled("Undo")
}

test "a file that a form would refuse isn't opened, and the page says what's wrong" {
  var lab = water_lab(150)
  lab.molecules[1].name = "Water"
  tab = open_lab(water_lab(104))
  choose_file(tab, json.encode(lab))
  expect tab.is_visible(
    "That file wasn't opened, because of the molecule “water”. That name is already in use."
  )
  expect not tab.is_visible("Replace") and chosen(tab) == ["High", "Low", "High"]
}

test "a file with a bad formula or a number out of range is refused, without saying which" {
  tab = open_tab("/")
  (was, now) = each((`"formula":"H2O"`, `"formula":"H2o"`), (`"power":7`, `"power":11`))
  choose_file(tab, save_to_file(tab).replace(was, now))
  expect tab.is_visible("That file isn't a lab that this page saved.")
  expect not tab.is_visible("Replace")
}

test "a lab in the browser is kept though a form would refuse it, and adding to it doesn't panic" {
  var lab = water_lab(104)
  lab.molecules[1].name = "Water"
  tab = open_blank_tab()
  tab.store(
    :local,
    "lab",
    json.encode(lab).replace(`"next_id":` + "{lab.next_id}", `"next_id":9223372036854775807`),
  )
  tab.visit("/")
  expect chosen(tab) == ["High", "Low", "High"]
  tab.click("Molecules")
  tab.click("Add molecule")
  tab.type("Name", "ozone")
  tab.type(css("input[aria-label=Formula]"), "O3")
  tab.click("Save")
  expect tab.has_text(role(:alert), "has used up its ids")
}

test "saving a lab that a form would refuse warns that the file won't open" {
  var lab = water_lab(104)
  lab.molecules[1].name = "Water"
  tab = open_lab(lab)
  _ = save_to_file(tab)
  expect tab.downloads().size == 1
  expect tab.is_visible(
    "The file was saved, but it won't open, because of the molecule “water”. That name is already in use."
  )
}

test "a saved file comes with a warning just when it can't be opened" {
  sound = json.encode(water_lab(104))
  (was, now) = each(
    (`"ammonia"`, `"azane"`),
    (`"ammonia"`, `"a + b"`),
    (`"Low"`, `"HIGH"`),
    (`"Swap"`, `""`),
    (`"reserve":0`, `"reserve":105`),
    (`"next_id":`, `"next_id":9007199254740992`),
  )

  tab = open_blank_tab()
  tab.store(:local, "lab", sound.replace(was, now))
  tab.visit("/")
  file = save_to_file(tab)
  is_warned = tab.screen().contains("won't open")
  choose_file(tab, file)
  expect tab.is_visible("Replace") == not is_warned
}

test "a saved lab that can't be read, or doesn't hold together, is reported" {
  var lab = water_lab(104)
  lab.molecules.clear()
  for text in [Text("nonsense"), json.encode(lab)] {
    tab = open_blank_tab()
    tab.store(:local, "lab", text)
    tab.visit("/")
    expect tab.has_text(role(:alert), "can't be read")
    tab.close()
  }
}

test "a lab that can't be read is offered as a file, through a change and a reload, until it's discarded" {
  tab = open_blank_tab()
  tab.store(:local, "lab", "nonsense")
  tab.visit("/")
  tab.click("Top first")
  tab.reload()
  expect tab.count(role(:alert)) == 1 and tab.has_text(role(:alert), "can't be read")
  tab.click("Save the text to a file")
  expect tab.downloads()[0].text() == "nonsense"
  tab.click("Discard the text")
  tab.click("Cancel")
  expect tab.count(role(:alert)) == 1

  tab.click("Discard the text")
  tab.click("Discard")
  tab.reload()
  expect tab.count(role(:alert)) == 0 and tab.attribute("Top first", "aria-pressed") == "true"
}

test "text that a change finds in place of the lab is offered, even if it can't be set aside" {
  tab = open_lab(water_lab(104))
  tab.store(:local, "lab", "nonsense", is_heard: false)
  tab.set_storage_full(each(false, true))
  tab.click("Top first")
  expect tab.count(css(".unreadable")) == 1 and tab.attribute("Top first", "aria-pressed") == "true"
  tab.reload()
  expect offered(tab) == ["nonsense"]
}

// An earlier build sets aside a lab that has a hung job, and this one can open that text again.
test "discarding a text leaves the lab alone, even if that's the same text" {
  tab = open_lab(water_lab(104))
  saved = tab.stored(:local, "lab") else panic("it was stored")
  tab.store(:local, "lab.unread", saved)
  tab.click("Discard the text")
  tab.click("Discard")
  expect tab.stored_keys(:local) == ["lab"] and tab.stored(:local, "lab") == saved
}

test "the page leads from an empty lab to a first plan" {
  tab = open_tab("/")
  tab.click("Start your own")
  tab.click("Replace")
  expect tab.has_text(css(".lab-notice"), "add your methods")
  tab.click("Methods")
  tab.click("Add method")
  tab.type("Name", "MP2")
  tab.click("Save")

  expect tab.has_text(css(".lab-notice"), "past jobs")
  tab.click("Timings")
  tab.click("Paste timings")
  tab.type("Rows", "ozone,O3,MP2,1,40")
  tab.click("Add them")
  tab.click("Close")

  expect tab.has_text(css(".lab-notice"), "add the reactions")
  tab.click("Plan")
  tab.click("Add comparison")
  tab.type("Name", "Ozone")
  tab.type("Reaction 1", "3 O2 -> 2 ozone")
  tab.click("Save")

  // Oxygen has two thirds of ozone's electrons, and 40 × (2/3)⁴ is 7.9.
  expect shares(tab) == Shares { planned: "48 h", free: "8,952 h", reserve: "1,000 h" }
  expect tab.count(css(".lab-notice")) == 0
}

// Nothing may be trimmed, or lost because it's empty.
table Damage | text: Str {
  empty      | ""
  word       | "nonsense"
  odd        | "\u{feff} \{\"budget\": \"α–ä\"\r\n\t"
}

type Step = damage(Damage) | change | undo | reload | discard(is_first: Bool)
data Move { is_in_second_tab: Bool, step: Step }

// Saves each text that the tab offers, in the order of its warnings.
fn offered(tab: BrowserTab) -> List<Text> {
  earlier = tab.downloads().size
  for row in 1..=tab.count(role(:alert)) {
    tab.click(css(".unreadable:nth-child({row}) button", text: "Save the text to a file"))
  }

  wait(2s)  // A browser only takes so many downloads at once.
  tab.downloads()[earlier..].map(it => Text(it.text()))
}

test "every tab offers each unreadable text, exactly, until that one is discarded" (
  first: Damage,
  moves: [Move; 6],
) {
  tabs = [open_lab(water_lab(104)), open_tab("/")]
  tabs[0].store(:local, "lab", first.text)
  var set_aside = Set<Text>(), in_place: Text? = first.text
  for move in moves {
    tab = tabs[if move.is_in_second_tab { 1 } else { 0 }]
    match move.step {
      :damage(it) => {
        tab.store(:local, "lab", it.text)
        in_place = it.text
      }
      :change => {
        is_even = tab.attribute("Evenly", "aria-pressed") == "true"
        tab.click(if is_even { "Top first" } else { "Evenly" })
        if in_place.take() is some(text) { set_aside.add(text) }
      }
      :undo => {
        if tab.is_disabled("Undo") { continue }
        tab.click("Undo")
        if in_place.take() is some(text) { set_aside.add(text) }
      }
      :reload => tab.reload()
      :discard(is_first) => {
        texts = offered(tab)
        if texts.is_empty() { continue }
        row = if is_first { 1 } else { texts.size }
        tab.click(css(".unreadable:nth-child({row}) button", text: "Discard the text"))
        tab.click("Discard")
        _ = set_aside.swap_remove(texts[row - 1])
        if in_place == texts[row - 1] { in_place = none }
      }
    }

    var kept = copy set_aside
    if in_place is some(text) { kept.add(text) }
    for it in tabs {
      texts = offered(it)
      expect Set.of(texts) == kept and texts.size == kept.size
    }
  }
}
