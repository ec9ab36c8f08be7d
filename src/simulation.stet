// Runs every node's rules over the simulated radio, from one event to the next. Nodes learn nothing
// from each other but the messages that reach them.
import random
import ./driver { CrossingAhead, Driver }
import ./radio
import ./relay { Message, Relay }
import ./roads { Place }
import ./roster { Roster }
import ./scenario { Node, NodeId, Report, Scenario }
import ./warnings { Observation }

// `carry` is a repeat by a truck that's on no approach, or is driving against the traffic on one.
pub type Purpose = report | repeat | carry

pub type Event =
  | sent(Message, Purpose)
  | heard(Observation, sender: NodeId)
  | lost(Observation, sender: NodeId)  // The node was in range, but missed it.
  | silenced(Observation, sender: NodeId)
  | alerted(CrossingAhead)
  | lifted(CrossingAhead)

pub data Entry { at: Moment, node: NodeId, event: Event }

type NodeState {
  relay: Relay?,
  driver: Driver?,
  noise: random.Rng,         // Decides which messages this node misses.
  check_at: Moment? = none,  // When the driver's alerts are to be checked next.
  alarm: Moment? = none,     // The node's other times in `alarms` have been called off.
}

type Network {
  states: SideTable<NodeId, NodeState>,
  roster: Roster,
  alarms: Heap<(Moment, NodeId)> = Heap(),
}

// Passes on all that happens, in order, until the last observation has expired. Of things that are
// due at the same instant, reports of ice come first, then all-clears, and then nodes in the order
// that they were declared.
pub fn run<E>(scenario: Scenario, seed: Int, record: fn(Entry) fails E) {
  var network = Network { states: SideTable.new(), roster: Roster(scenario) }
  for index, node in scenario.nodes {
    network.states.push(NodeState {
      relay: match node.body {
        :unit(_) => Relay(:unit)
        :truck(_) => Relay(:truck)
        :car(_) => none
      },
      driver: node.trip().map(trip => Driver(trip.route)),
      noise: random.stream(seed, index),
    })
  }

  for report in scenario.reports.sorted_by(report => (report.at, report.kind is :all_clear)) {
    while network.alarms.peek() is some((at, _)) and at < report.at {
      network.wake_next(scenario, record)
    }

    network.report(scenario, report, record)
  }

  while not network.alarms.is_empty() { network.wake_next(scenario, record) }
}

fn Network.report<E>(edit self, scenario: Scenario, report: Report, record: fn(Entry) fails E) {
  (id, now) = (report.reporter, report.at)
  place = scenario.nodes[id].place_at(now) else panic("a reporter is on the road")
  observation = warnings.observe(report.patch, report.kind, now)

  edit relay = @states[id].relay else panic("a reporter is a truck or a unit")
  message = relay.report(scenario.map, scenario.settings, place, observation) else return
  @states[id].tell_driver(scenario, now, observation)
  @set_alarm(id)
  @broadcast(scenario, now, id, message, :report, record)
}

fn Network.wake_next<E>(edit self, scenario: Scenario, record: fn(Entry) fails E) {
  (now, id) = @alarms.pop((a, b) => a < b) else panic("there's an alarm")
  edit state = @states[id]
  if state.alarm != now { return }
  state.alarm = none

  node = scenario.nodes[id]
  place = node.place_at(now) else {
    state.relay = none  // The vehicle has arrived, and takes no further part.
    return
  }

  for event in state.check_driver(scenario, node, now) {
    record(Entry { at: now, node: id, event })
  }

  for (message, purpose) in state.wake_relay(scenario, now, place) {
    @broadcast(scenario, now, id, message, purpose, record)
  }

  @set_alarm(id)
}

fn Network.broadcast<E>(
  edit self,
  scenario: Scenario,
  now: Moment,
  sender: NodeId,
  message: Message,
  purpose: Purpose,
  record: fn(Entry) fails E,
) {
  record(Entry { at: now, node: sender, event: :sent(message, purpose) })
  is_mute = radio.is_down(scenario.nodes[sender].outages, now)

  @roster.advance(scenario, now)
  range = scenario.settings.radio_range
  for id in @roster.near(scenario.map, message.sender, range) {
    node = scenario.nodes[id]
    place = node.place_at(now) else panic("a node on the roster is on the road")
    if id == sender or not scenario.map.is_in_range(range, message.sender, place) { continue }

    edit state = @states[id]
    if radio.loses(scenario.radio_loss, edit state.noise)
        or is_mute
        or radio.is_down(node.outages, now) {
      record(Entry { at: now, node: id, event: :lost(message.observation, sender) })
      continue
    }

    record(Entry { at: now, node: id, event: :heard(message.observation, sender) })
    state.tell_driver(scenario, now, message.observation)
    if edit state.relay is some(relay)
        and relay.hear(scenario.map, scenario.settings, now, place, message) {
      record(Entry { at: now, node: id, event: :silenced(message.observation, sender) })
    }

    @set_alarm(id)
  }
}

fn Network.set_alarm(edit self, id: NodeId) {
  edit state = @states[id]
  alarm = earliest(state.check_at, state.relay?.next_wake())
  if alarm == state.alarm { return }

  state.alarm = alarm
  if alarm is some(at) { @alarms.push((at, id), (a, b) => a < b) }
}

fn earliest(first: Moment?, second: Moment?) -> Moment? {
  if first is some(a) and second is some(b) { min(a, b) } else { first else second }
}

fn NodeState.tell_driver(edit self, scenario: Scenario, now: Moment, observation: Observation) {
  if edit @driver is some(driver) and driver.hear(scenario.settings, now, observation) {
    @check_at = now
  }
}

fn NodeState.check_driver(edit self, scenario: Scenario, node: Node, now: Moment) -> List<Event> {
  if @check_at != now { return [] }
  edit driver = @driver else panic("only a driver is checked")
  trip = node.trip() else panic("a driver has a trip")
  travelled = trip.travelled_at(now) else panic("the vehicle is on the road")

  liftings = driver.lift(scenario.map, scenario.settings, now, travelled)
  alerts = driver.check(scenario.map, scenario.settings, now, travelled)
  @check_at = driver.next_check(scenario.map, scenario.settings, now, travelled)
    .map(along => trip.time_at(along))
  liftings.map(lifted => Event.lifted(lifted)) + alerts.map(alert => Event.alerted(alert))
}

fn NodeState.wake_relay(
  edit self,
  scenario: Scenario,
  now: Moment,
  place: Place,
) -> List<(Message, Purpose)> {
  edit relay = @relay else return []
  relay.wake(scenario.map, scenario.settings, now, place).map(message => {
    (message, if relay.is_carrying(scenario.map, message) { Purpose.carry } else { Purpose.repeat })
  })
}
