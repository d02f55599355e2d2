// Where a run takes the chamber: along its route, and then perhaps to park. The run and `plan` both
// ask here, so they can't disagree.
import ./earlier { Earlier }
import ./experiment { Experiment }
import ./plan { Grid }
import ./units { Setting }

// `settings` has each one that the chamber can reach, in order. It won't go to the `needless` ones,
// at which the earlier rows leave no sample to ramp.
pub data Route { settings: List<Setting>, needless: Set<Setting> }

pub fn Route.new(wanted: Experiment, earlier: Earlier) -> Route {
  claim plan.has_no_repeats(result.settings)
  claim every setting: Setting {
    result.settings.has(setting)
      == (wanted.temperatures_k.has(setting.temperature)
        and wanted.fields_t.has(setting.field)
        and plan.is_reachable(wanted.chamber, setting))
  }

  grid = Grid(wanted.temperatures_k, wanted.fields_t).reachable(wanted.chamber)
  needless = earlier.needless_settings(grid, wanted.samples)
  Route { settings: grid.route(wanted.chamber, needless), needless }
}

// What's done about `park` when a run ends.
pub type Parking =
  | not_asked      // the experiment has no `park`
  | already_there  // so there's no change to make
  | sent(Setting)
  | held(Obstacle)  // the chamber stays where it is

pub type Obstacle = live_current | finished_map

// `position` is where the route left the chamber, and `live_channels` are those that the last check
// didn't confirm to be at zero.
pub fn parking(
  wanted: Experiment,
  earlier: Earlier,
  position: Setting,
  live_channels: [Int],
) -> Parking {
  spec is_elsewhere = wanted.chamber.park is not none and not plan.is_park(wanted.chamber, position)
  claim match result {
    :not_asked => wanted.chamber.park is none
    :already_there => plan.is_park(wanted.chamber, position)
    :sent(to) => is_elsewhere
      and plan.is_park(wanted.chamber, to)
      and live_channels.is_empty()
      and not earlier.has_finished_map(wanted)
    :held(:live_current) => is_elsewhere and not live_channels.is_empty()
    :held(:finished_map) =>
      is_elsewhere and live_channels.is_empty() and earlier.has_finished_map(wanted)
  }

  park = wanted.chamber.park else return :not_asked
  to = Setting { temperature: park.temperature_k, field: park.field_t }
  if to == position { return :already_there }
  if not live_channels.is_empty() { return :held(:live_current) }
  if earlier.is_finished_map(wanted) { :held(:finished_map) } else { :sent(to) }
}

// The changes that a run makes if nothing goes wrong, and no sample carries its maximum.
pub fn planned_changes(wanted: Experiment, earlier: Earlier) -> List<Setting> {
  route = Route(wanted, earlier)
  var changes = plan.stops(route.settings, route.needless)
  last = changes.last() else plan.starting_setting(wanted.chamber)
  if parking(wanted, earlier, last, live_channels: []) is :sent(park) { changes.push(park) }
  changes
}
