// Other ways to read the catches, which show where the textbook's assumptions are breaking down.
import ./birds { Band, Plumage }
import ./catches { Day }

// How many birds wear a color, how many catches there have been since it was last used, and how
// many of those wore it.
pub data ColorShare { band: Band, wearers: Size = 0, later_catches: Size = 0, recaptures: Size = 0 }

// The textbook's method, for this color alone.
pub fn ColorShare.ratio(self) -> Int? {
  // Like the textbook, it gives no number without a recapture.
  claim (result is none) == (@recaptures == 0)

  // It's the ratio to the nearest bird, with a half going up.
  claim if result is some(total) {
    (2 * total - 1) * @recaptures <= 2 * @wearers * @later_catches < (2 * total + 1) * @recaptures
  }

  if @recaptures == 0 { return none }
  (2 * @wearers * @later_catches + @recaptures) / (2 * @recaptures)
}

// `raised_from` is the color's own ratio, if that was too low to be the total.
pub data Suggestion { total: Int, raised_from: Int? = none }

// The number of pigeons in the town, by this color.
pub fn ColorShare.suggests(self, days: [Day]) -> Suggestion? {
  claim (result is none) == (@recaptures == 0)

  // The player is never told that there are fewer birds than they've banded, in all colors.
  claim if result is some(found) { found.total >= catches.first_catches(days) }

  // It's raised no further than that, and one that's equal hasn't been raised.
  claim if result is some(found) and @ratio() is some(own) {
    found.total == max(own, catches.first_catches(days))
      and found.raised_from == if own < found.total { some(own) } else { none }
  }

  own = try @ratio()
  banded = catches.banded_count(days)
  if own < banded {
    Suggestion { total: banded, raised_from: own }
  } else {
    Suggestion { total: own }
  }
}

pub fn color_shares(days: [Day]) -> List<ColorShare> {
  Band.all.map(band => color_share(days, band)).filter(share => share.wearers > 0)
}

internal fn color_share(days: [Day], band: Band) -> ColorShare {
  claim result.band == band and result.wearers == wearers_after(days, band)

  // The share has every catch since the color was last used.
  spec first = since(days, band)
  claim result.later_catches == days[first..].sum(day => day.captures.size)
  claim result.recaptures
    == days[first..].sum(day => day.captures.count(capture => capture.worn.has(band)))

  // No bird got the color in that time, so the total, which divides its wearers by its share, is
  // fair.
  claim wearers_after(days[..first], band) == result.wearers

  var share = ColorShare { band }
  for day in days {
    wearing = day.captures.count(capture => capture.worn.has(band))
    if day.plan.band == band {
      share = ColorShare { band, wearers: share.wearers + day.captures.size - wearing }
    } else {
      share.later_catches += day.captures.size
      share.recaptures += wearing
    }
  }

  share
}

spec fn wearers_after(days: [Day], band: Band) -> Int {
  days.sum(day => if day.plan.band == band {
    day.captures.size - day.captures.count(capture => capture.worn.has(band))
  } else {
    0
  })
}

// The day after the last one that used the color, or the first day if none did.
internal spec fn since(days: [Day], band: Band) -> Int {
  claim 0 <= result <= days.size
  claim every i in result..days.size { days[i].plan.band != band }
  claim result == 0 or days[result - 1].plan.band == band

  last = days.last() else return 0
  if last.plan.band == band { days.size } else { since(days[..days.size - 1], band) }
}

// A bird as it was when the player last let it go.
pub data Regular { key id: Int, plumage: Plumage, bands: List<Band> }

// The birds that were caught more than once, with the most frequent first.
pub fn regulars(days: [Day]) -> List<Regular> {
  var latest = Map<Int, Regular>()
  for day in days {
    for capture in day.captures {
      if not capture.had_band() { continue }
      bands = capture.worn + [day.plan.band]
      latest[capture.bird] = Regular { id: capture.bird, plumage: capture.plumage, bands }
    }
  }

  latest.values().sorted_by(regular => (-regular.bands.size, regular.id))
}
