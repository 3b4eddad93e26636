// How the page tests write and read the browser's save.
import json
import test_tabs { BrowserTab, TabStorageArea }
import ./rules/archive { Archive }
import ./rules/catches { Plan }
import ./rules/town { TownNumber }

// This isn't taken from the code, so that the tests fail if the page looks under another key.
pub const key = "pigeon-count"

// Writes the save as another tab would. A tab that doesn't hear of it is like one that's frozen.
pub fn put_text(
  tab: BrowserTab,
  saved: Str?,
  area: TabStorageArea = :unsent,
  is_heard: Bool = true,
) {
  tab.store(area, key, saved, is_heard: is_heard)
}

pub fn put(tab: BrowserTab, saved: Archive, area: TabStorageArea = :unsent, is_heard: Bool = true) {
  put_text(tab, json.encode(saved), area: area, is_heard: is_heard)
}

pub fn text(tab: BrowserTab) -> Text { tab.stored(:unsent, key) else panic("nothing was saved") }

pub fn counts(tab: BrowserTab) -> Archive { json.decode<Archive>(text(tab)) }

pub fn plans(tab: BrowserTab, number: TownNumber) -> List<Plan> {
  counts(tab).replay(number).days.map(day => day.plan)
}
