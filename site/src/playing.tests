// Steps that the page tests share.
import test_tabs { BrowserTab, TabStorageArea, css, open_blank_tab }
import ./art/geometry { Shape }
import ./rules/catches { Plan }
import ./rules/samples { archive_of, watched_week, week }
import ./rules/town { TownNumber }
import ./stored
import ./words { weekdays }

// Opens town 7, with few enough frames that waiting is quick.
pub fn open_town() -> BrowserTab {
  tab = open_blank_tab()
  tab.visit("/?town=7")
  tab.set_frame_rate(4)
  tab
}

// Opens any town on the evening of a later day, from a save that has the week's first days.
pub fn resume(
  number: TownNumber,
  days: Int,
  area: TabStorageArea = :unsent,
  has_touch: Bool = false,
) -> BrowserTab {
  resume_after(number, week[..days], area: area, has_touch: has_touch)
}

pub fn resume_after(
  number: TownNumber,
  plans: [Plan],
  area: TabStorageArea = :unsent,
  has_touch: Bool = false,
) -> BrowserTab {
  tab = open_blank_tab()
  if has_touch { tab.add_touch_screen() }
  tab.visit("/?town={number}")
  stored.put(tab, archive_of([number], plans), area: area)
  tab.reload()
  tab.set_frame_rate(4)
  tab
}

// Opens town 7 on the morning after these many days of the watched week.
pub fn watched_morning(days: Int) -> BrowserTab {
  tab = resume_after(7, watched_week[..days])
  tab.click("On to {weekdays[days]}")
  tab
}

pub fn lay_out(tab: BrowserTab, plan: Plan) {
  for square in plan.baited { tab.click(square.title) }
  if not plan.watched.is_empty() { tab.click("Spotter") }
  for square in plan.watched { tab.click(square.title) }
  tab.click("{plan.band.title} band")
}

pub fn spring(tab: BrowserTab, plan: Plan) {
  lay_out(tab, plan)
  tab.click("Spring the traps")
}

// Plays the first days of the week, and stops on the last one's evening.
pub fn play(days: Int) -> BrowserTab {
  tab = open_town()
  for i, plan in week[..days] {
    if i > 0 { tab.click("On to {weekdays[i]}") }
    spring(tab, plan)
  }

  tab
}

pub fn file(tab: BrowserTab, low: Int, high: Int, skips_parade: Bool = true) {
  tab.click(if tab.is_visible("Report early") { "Report early" } else { "Write the report" })
  tab.type("At least", "{low}")
  tab.type("At most", "{high}")
  tab.click("File the report")
  if skips_parade { tab.click("Skip to the result") }
}

pub fn text_of(tab: BrowserTab, selector: Str) -> Text { tab.texts(css(selector)).join(" | ") }

// The squares that have traps, and then those that have spotters.
pub fn laid_out(tab: BrowserTab) -> (Text, Text) {
  (text_of(tab, "[aria-pressed=true] .sign:not(.watched)"), text_of(tab, ".sign.watched"))
}

pub fn open_list(tab: BrowserTab) { tab.click(css("#your-counts")) }

// The rows of "Your counts". If the list is closed, this opens it for a moment.
pub fn listed(tab: BrowserTab) -> List<Text> {
  was_closed = tab.count(css("dialog")) == 0
  if was_closed { open_list(tab) }
  rows = tab.texts(css("dialog tbody tr"))
  if was_closed { tab.click("Close") }
  rows
}

// The color that the front canvas has at a point, which is in the picture's units.
pub fn color_at(tab: BrowserTab, x: F64, y: F64, shape: Shape = :wide) -> Text {
  scale = tab.bounding_box(css(".stage")).width / shape.width
  pixel = tab.color_at(css("#action"), x * scale, y * scale)
  if pixel.a == 0 { "clear" } else { "#{pixel.r.hex(2)}{pixel.g.hex(2)}{pixel.b.hex(2)}" }
}
