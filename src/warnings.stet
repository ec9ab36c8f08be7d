// What an observation says, and the settings by which every node judges it.
import ./geometry { Length, Metres }
import ./roads { Place }

// A patch of ice covers the whole width of its street.
pub data Patch { number: Size, place: Place }

// A warning says that the patch is icy, and an all-clear says that it's free of ice.
pub type Kind = warning | all_clear

// Other modules can pass an observation on, but can't change it.
pub type Observation {
  pub readonly patch: Patch,
  pub readonly kind: Kind,
  pub readonly observed_at: Moment,
}

pub type Period = Duration where it > 0s

pub data Settings {
  warning_distance: Length = 1000,  // A driver is alerted this far before the ice, by road.
  lifetime: Period = 10m,           // An observation expires this long after it's made.
  clear_lifetime: Period? = none,   // An all-clear expires after this long, if that's sooner.
  radio_range: Length = 300,        // In a straight line, whatever the roads do.
  round_length: Period = 5s,        // Relays offer an observation again this often.
  carry_distance: Metres = 5000,    // A truck on no approach repeats this near, in a straight line.
}

// The only way to make an observation. Only a node that has seen the patch should call it.
pub fn observe(patch: Patch, kind: Kind, now: Moment) -> Observation {
  Observation { patch, kind, observed_at: now }
}

pub fn Observation.is_live(self, settings: Settings, now: Moment) -> Bool {
  claim result == is_in_date(self, settings, now)

  // However long all-clears last, a warning expires no sooner and no later.
  claim if @kind is :warning { result == (0s <= now - @observed_at < settings.lifetime) }

  lifetime = match (@kind, settings.clear_lifetime) {
    (:all_clear, some(limit)) => min(limit, settings.lifetime)
    else => settings.lifetime
  }

  0s <= now - @observed_at < lifetime
}

// Whether an observation has been made, and hasn't reached any age at which its kind expires.
pub spec fn is_in_date(observation: Observation, settings: Settings, now: Moment) -> Bool {
  age = now - observation.observed_at
  0s <= age < settings.lifetime
    and not (observation.kind is :all_clear
      and settings.clear_lifetime is some(limit)
      and age >= limit)
}

pub fn Observation.is_newer_than(self, other: Observation) -> Bool {
  claim result == is_newer(self, other)

  (@observed_at, @kind is :warning) > (other.observed_at, other.kind is :warning)
}

// Of a warning and an all-clear from the same instant, the warning counts as newer.
pub spec fn is_newer(first: Observation, second: Observation) -> Bool {
  first.observed_at > second.observed_at
    or (first.observed_at == second.observed_at
      and first.kind is :warning
      and second.kind is :all_clear)
}

// Whether a node should keep this observation, given the newest that it has of the same patch.
pub fn Observation.is_news(self, settings: Settings, now: Moment, newest: Observation?) -> Bool {
  claim result == (is_in_date(self, settings, now) and not is_up_to(newest, self))

  if not @is_live(settings, now) { return false }
  known = newest else return true
  @is_newer_than(known)
}

// Whether a node whose newest observation of a patch is this one has had `past`, or a newer one.
pub spec fn is_up_to(newest: Observation?, past: Observation) -> Bool {
  newest is some(known) and not is_newer(past, known)
}
