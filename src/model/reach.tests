// Checks that the random surveys reach each kind of case, so that the comparisons try them all.
// These tests run only the model, and not the program.
import ../estimates { Doubt }
import ../losses { Loss }
import ../turbines { State }
import ../wind { Tolerance }
import ./model { World }
import ./random_surveys { broken_world, odd_world, random_world, restricted_world }

test "the random surveys reach every fate" {
  (is_restricted, seeds, reasons) = each((false, 100, 8), (true, 200, 10))
  var pair_count = 0, reached = Set<Loss>()
  for seed in 0..seeds {
    world = if is_restricted { restricted_world(u32(seed)) } else { random_world(u32(seed)) }
    for _, fate in world.fates() {
      match fate {
        :paired(_) => pair_count += 1
        :lost(loss) => reached.add(loss)
      }
    }
  }

  expect pair_count >= 100 and reached.size == reasons
}

test "the random surveys pair winds across north, and lose some pairs to direction alone" {
  var across_north = 0, lost_to_direction = 0
  for seed in 0..100 {
    world = random_world(u32(seed))
    pairs = world.pairs()
    across_north += pairs.count(
      ((a, b)) => ((a.wind.direction else 0) - (b.wind.direction else 0)).abs() > 180
    )
    any_way = World { ..world, tolerance: Tolerance { ..world.tolerance, angle: 180 } }
    lost_to_direction += any_way.pairs().size - pairs.size
  }

  expect across_north >= 10 and lost_to_direction >= 10
}

test "in the random surveys, a height changes which readings are paired" {
  var changed = 0
  for seed in 0..100 {
    world = random_world(u32(seed))
    (logged, converted) = (world.pairs(), World { ..world, wind_height: 1_000 }.pairs())
    changed += Int(logged.map(pair => pair.1.start) != converted.map(pair => pair.1.start))
  }

  expect changed >= 10
}

test "the random surveys have lapses from both missing restarts and missing stops" {
  var lapse_ends = List<State>()
  for seed in 0..100 {
    world = random_world(u32(seed))
    for (at, turbine, _) in world.events {
      if world.turbines.has(turbine) and world.lapse_end(turbine, at) is some((_, state)) {
        lapse_ends.push(state)
      }
    }
  }

  expect lapse_ends.count(state => state == :slowing) >= 10
  expect lapse_ends.count(state => state == :starting) >= 10
}

test "the broken surveys often pair readings from two pieces of one stop" {
  var in_pieces = 0
  for seed in 0..100 {
    world = broken_world(u32(seed))
    for pairs in world.groups().flat_map(group => group.by_shutdown) {
      in_pieces += Int(not world.is_all(:stopped, pairs[0].0.start, pairs[pairs.size - 1].0.end))
    }
  }

  expect in_pieces >= 10
}

test "the random surveys reach every kind of estimate" {
  var counts = Map<Doubt?, Int>(), on_one_shutdown = 0
  for seed in 0..100 {
    world = random_world(u32(seed))
    for group in world.groups() {
      counts.increment(
        if group.estimate(world.criteria) is :inconclusive(doubt) { doubt } else { none }
      )
    }

    odd = odd_world(u32(seed))
    on_one_shutdown += odd.groups().count(group => {
      group.estimate(odd.criteria) is :inconclusive(:rests_on_one_shutdown)
    })
  }

  // It's left to the odd surveys to rest on one stop often.
  expect counts.size == 6
  expect counts.all((doubt, count) => count >= 3 or doubt == Doubt.rests_on_one_shutdown)
  expect on_one_shutdown >= 10
}

test "the random surveys reach every kind of partial stop" {
  var kinds = Set<(Bool, Bool)>()
  for seed in 0..400 {
    world = random_world(u32(seed))
    for (start, end) in world.partial_periods() {
      holdouts = world.holdouts(start, end)
      kinds.add((holdouts.running.is_empty(), holdouts.unconfirmed.is_empty()))
    }
  }

  expect kinds.size == 4
}
