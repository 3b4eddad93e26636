// Other ways to read the catches, which show where the textbook's assumptions are breaking down.
import ./birds { Band, Plumage }
import ./catches { Day }

// How many birds wear a color, and how often it has turned up since it was last used.
pub data ColorShare { band: Band, wearers: Size = 0, later_catches: Size = 0, seen: Size = 0 }

// The number of pigeons in the town, by the textbook's method for this color alone.
pub fn ColorShare.suggests(self) -> Int? {
  // Like the textbook, it gives no number without a recapture.
  claim (result is none) == (@seen == 0)

  // It's the ratio to the nearest bird, with a half going up.
  claim if result is some(total) {
    (2 * total - 1) * @seen <= 2 * @wearers * @later_catches < (2 * total + 1) * @seen
  }

  if @seen == 0 { return none }
  (2 * @wearers * @later_catches + @seen) / (2 * @seen)
}

pub fn color_shares(days: [Day]) -> List<ColorShare> {
  Band.all.map(band => color_share(days, band)).filter(share => share.wearers > 0)
}

fn color_share(days: [Day], band: Band) -> ColorShare {
  claim result.wearers == wearers_after(days, band)

  // The player divides the wearers by the share, so that has only catches which were made while
  // all of them had the color.
  claim any first in 0..=days.size {
    wearers_after(days[..first], band) == result.wearers
      and result.later_catches == days[first..].sum(day => day.captures.size)
      and result.seen
        == days[first..].sum(day => day.captures.count(capture => capture.worn.has(band)))
  }

  var share = ColorShare { band }
  for day in days {
    wearing = day.captures.count(capture => capture.worn.has(band))
    if day.plan.band == band {
      share = ColorShare { band, wearers: share.wearers + day.captures.size - wearing }
    } else {
      share.later_catches += day.captures.size
      share.seen += wearing
    }
  }

  share
}

spec fn wearers_after(days: [Day], band: Band) -> Int {
  days.sum(day => if day.plan.band == band {
    day.captures.size - day.captures.count(capture => capture.worn.has(band))
  } else {
    0
  })
}

// A bird as it was when the player last let it go.
pub data Regular { key id: Int, plumage: Plumage, bands: List<Band> }

// The birds that were caught more than once, with the most frequent first.
pub fn regulars(days: [Day]) -> List<Regular> {
  var latest = Map<Int, Regular>()
  for day in days {
    for capture in day.captures {
      if not capture.is_recapture() { continue }
      bands = capture.worn + [day.plan.band]
      latest[capture.bird] = Regular { id: capture.bird, plumage: capture.plumage, bands }
    }
  }

  latest.values().sorted_by(regular => (-regular.bands.size, regular.id))
}
