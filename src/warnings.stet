// What a warning says, and the settings by which every node judges it.
import ./roads { Length, Metres, Place }

// A patch of ice covers the whole width of its street.
pub data Patch { number: Size, place: Place }

// Other modules can pass a warning on, but can't change when its ice was seen.
pub type Warning { pub readonly patch: Patch, pub readonly observed_at: Moment }

pub type Period = Duration where it > 0s

pub data Settings {
  warning_distance: Length = 1000,  // A driver is alerted this far before the ice, by road.
  lifetime: Period = 10m,           // A warning expires this long after its observation.
  radio_range: Length = 300,        // In a straight line, whatever the roads do.
  round_length: Period = 5s,        // Relays offer a warning again this often.
  carry_distance: Metres = 5000,    // A truck on no approach repeats this near, in a straight line.
}

// The only way to make a warning. Only a node that has seen the ice should call it.
pub fn observe(patch: Patch, now: Moment) -> Warning { Warning { patch, observed_at: now } }

pub fn Warning.is_live(self, settings: Settings, now: Moment) -> Bool {
  0s <= now - @observed_at < settings.lifetime
}

pub fn Warning.is_newer_than(self, other: Warning) -> Bool { @observed_at > other.observed_at }
