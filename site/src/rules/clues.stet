// Other ways to read the catches, which show where the textbook's assumptions are breaking down.
import ./birds { Band, Plumage }
import ./catches { Day }

// How many birds wear a color, and how often it has turned up since it was first used.
pub data ColorShare { band: Band, wearers: Int = 0, later_catches: Int = 0, seen: Int = 0 }

pub fn color_shares(days: [Day]) -> List<ColorShare> {
  Band.all.map(band => color_share(days, band)).filter(share => share.wearers > 0)
}

fn color_share(days: [Day], band: Band) -> ColorShare {
  var share = ColorShare { band }
  for day in days {
    wearing = day.captures.count(capture => capture.worn.has(band))
    if share.wearers > 0 { share.later_catches += day.captures.size }
    share.seen += wearing
    if day.plan.band == band { share.wearers += day.captures.size - wearing }
  }

  share
}

// A bird as it was when the player last let it go.
pub data Regular { key id: Int, plumage: Plumage, bands: List<Band> }

// The birds that were caught more than once, with the most frequent first.
pub fn regulars(days: [Day]) -> List<Regular> {
  var latest = Map<Int, Regular>()
  for day in days {
    for capture in day.captures {
      if not capture.is_recapture() { continue }
      bands = capture.worn + [day.plan.band]
      latest[capture.bird] = Regular { id: capture.bird, plumage: capture.plumage, bands }
    }
  }

  latest.values().sorted_by(regular => (-regular.bands.size, regular.id))
}
