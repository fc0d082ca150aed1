// Compares the package with the slow model, on random worlds.

import random
import shapecheck {
  Axis, Correction, Grid, NonNegative, Options, Promise, Region, Report, Rule, Sample, Table,
}
import ./model { Promised, World, axis_of }
import ./worlds { Kind, random_multiple, random_tolerance, random_world, rules_for }

// Only an extreme axis needs more totals than this, which the model couldn't try one by one.
const max_split_totals = 100

test "the regions are the model's" (seed: u64, change: u64, per: u64) {
  kind = each(Kind.all)
  world = random_world(seed, kind)
  var rng = random.stream(seed, 1)
  tolerance: NonNegative? = each(none, random_tolerance(edit rng, kind))
  options = Options { max_split_totals }
  for axis in 0..world.axes.size {
    for rule in rules_for(kind, change, per) {
      promise = Promise("{axis}", rule, tolerance)
      if world.refusal(promise, options) is some(expected) {
        expect world.report([promise], options) fails reason and reason == expected
      } else {
        world.expect_regions(world.report([promise], options).regions, [promise])
      }
    }
  }
}

test "a search is allowed with the model's work, and with no less" (seed: u64) {
  kind = each(Kind.all)
  world = random_world(seed, kind)
  var rng = random.stream(seed, 1)
  tolerance: NonNegative? = each(none, random_tolerance(edit rng, kind))
  for axis in 0..world.axes.size {
    if world.totals(axis) > max_split_totals { continue }
    splitting = [Promise("{axis}", :no_gain_from_splitting, tolerance)]
    work = Int(world.work(axis, tolerance))
    world.expect_regions(
      world.report(splitting, Options { max_split_work: work }).regions,
      splitting,
    )
    if work > 0 {
      expect world.report(splitting, Options { max_split_work: work - 1 }) fails reason
        and reason == :too_much_work("{axis}", work)
    }
  }
}

// A slowly bending walk has a hull with many points, and many pairs that tie.
test "a long line with a tolerance has the model's regions" (seed: u64) {
  var rng = random.new(seed), results = Map<List<Int>, Int>(), x = 0, y = 0, slope = 3
  for _ in 0..25 {
    run = 1 + rng.below(2)
    if rng.chance(0.3) { slope += rng.below(4) - 2 }
    x += run
    y += slope * run
    results[[x]] = y - if rng.chance(0.3) { rng.below(5) } else { 0 }
  }

  world = World { axes: [results.keys().map(point => point[0])], results }
  rules: List<Rule> = [:never_decreases, :never_increases, :diminishing_increments]
  promises = rules.map(rule => Promise("0", rule, tolerance: rng.below(3)))
  world.expect_regions(world.report(promises, Options {}).regions, promises)
}

test "the corrections are the model's" (
  seed: u64,
  promised: [Promised; 5],
  correction: Correction,
) {
  kind = each(Kind.all)
  world = random_world(seed, kind)
  var promises = List<Promise>()
  for axis in 0..world.axes.size {
    if promised[axis].rises { promises.push(Promise("{axis}", :never_decreases)) }
    if promised[axis].falls { promises.push(Promise("{axis}", :never_increases)) }
  }

  var rng = random.stream(seed, 1)
  options = Options { correction, correction_multiple: each(1, random_multiple(edit rng, kind)) }
  report = world.report(promises, options)
  world.expect_corrections(report, promised, options)
  world.expect_text(report, promises)
}

test "a report on several promises at once is the model's" (seed: u64, correction: Correction) {
  kind = each(Kind.all)
  world = random_world(seed, kind)

  // Promises often repeat, or differ only in a rate or a tolerance. A few are about an axis that
  // isn't there.
  var rng = random.stream(seed, 1)
  rules = rules_for(kind, rng.next(), rng.next()) + rules_for(kind, rng.next(), rng.next())
  tolerances: List<NonNegative?> = [none, none, 0, random_tolerance(edit rng, kind)]
  promises = List.filled_by(rng.below(9), _ => {
    axis = if rng.chance(0.02) { world.axes.size } else { rng.below(world.axes.size) }
    Promise("{axis}", rules[rng.below(rules.size)], tolerances[rng.below(tolerances.size)])
  })

  limit = if rng.chance(0.2) { rng.below(10) } else { max_split_totals }
  max_split_work = if rng.chance(0.3) { rng.below(200) } else { Int.max_value() }

  // The model's regions and refusals never look at the multiple.
  correction_multiple = each(1, random_multiple(edit rng, kind))
  options = Options { correction, correction_multiple, max_split_totals: limit, max_split_work }
  if promises.filter_map(promise => world.refusal(promise, options)).first() is some(expected) {
    expect world.report(promises, options) fails reason and reason == expected
    return
  }

  report = world.report(promises, options)
  world.expect_regions(report.regions, promises)
  promised = List.filled_by(world.axes.size, axis => Promised {
    rises: promises.any(promise => axis_of(promise) == axis and promise.rule is :never_decreases),
    falls: promises.any(promise => axis_of(promise) == axis and promise.rule is :never_increases),
  })

  world.expect_corrections(report, promised, options)
  expect report.untested == world.untested(promises)
  world.expect_text(report, promises)

  // Someone who makes the listed changes to their formula is left with no reversal.
  var amended = copy world
  for change in report.changes { amended.results[change.inputs] = change.corrected }
  directions = promises.filter(promise => promise.rule is :never_decreases | :never_increases)
  expect amended.report(directions.map(promise => Promise(promise.axis, promise.rule)), options)
    .is_clean()
}

fn World.report(self, promises: [Promise], options: Options) -> Report {
  grid = Grid.of(List.filled_by(@axes.size, axis => Axis.of("{axis}", @axes[axis]))) catch e {
    panic("a world's grid is refused: {e}")
  }

  Report.of(Table.of(grid, inputs => @at(inputs)), promises, options)
}

// The promises have to be about the world's axes.
fn World.expect_regions(self, regions: [Region], promises: [Promise]) {
  var expected = List<(Promise, List<List<Int>>)>()
  for promise in Set.of(promises) {
    axis = axis_of(promise)
    broken = @results.keys().filter(point => not @is_mended(point, axis, promise, 0))
    for group in @groups(broken) { expected.push((promise, group)) }
  }

  found = regions.map(region => (region.promise, region.violations.map(v => v.found_at().inputs)))
  expect found == expected
  for region in regions { @expect_region(region, axis_of(region.promise)) }
}

fn World.expect_region(self, region: Region, axis: Size) {
  for violation in region.violations {
    point = violation.found_at().inputs
    expect @is_mended(point, axis, region.promise, violation.excess)
    expect not @is_mended(point, axis, region.promise, violation.excess - 1)
    samples: List<Sample> = match violation.evidence {
      :step(a, b) => {
        expect [(a.inputs[axis], a.result)] == @evidence(point, axis, region.promise)
        [a, b]
      }
      :bend(a, b, c) => {
        expect [(a.inputs[axis], a.result), (c.inputs[axis], c.result)]
          == @evidence(point, axis, region.promise)
        [a, b, c]
      }
      :split(whole, parts) => {
        expect parts.sum(each => each.count * each.sample.inputs[axis]) == whole.inputs[axis]
        trouble = i128(parts.sum(each => each.count) - 1) * (region.promise.tolerance else 0)
        expect whole.result - parts.sum(each => i128(each.count) * each.sample.result) - trouble
          == violation.excess
        sizes = parts.map(each => each.sample.inputs[axis])
        expect sizes == Set.of(sizes).keys().sorted().reversed()

        // Of the splits that tie for cheapest, it's the one with the largest parts.
        ties = @splits(point, axis, region.promise)
          .filter(split => whole.result - split.cost == violation.excess)
        listed = parts.flat_map(each => List.filled(each.count, each.sample.inputs[axis]))
        expect listed == ties.map(split => split.parts).sorted().last()
        parts.map(each => each.sample) + [whole]
      }
    }

    expect samples.all(sample => sample.result == @at(sample.inputs))
  }

  expect region.worst == region.violations.sorted_by(violation => -violation.excess)[0]
  for each_axis, span in region.bounds {
    inputs = region.violations.map(violation => violation.found_at().inputs[each_axis])
    expect span.axis == "{each_axis}" and inputs.min() == span.low and inputs.max() == span.high
  }
}

fn World.expect_corrections(self, report: Report, promised: [Promised], options: Options) {
  var changes = List<(List<Int>, Int, Int)>()
  for point, corrected in @corrected(promised, options).results {
    expect report.corrected.get(point) == corrected
    if corrected != @at(point) { changes.push((point, @at(point), corrected)) }
  }

  expect report.changes.map(change => (change.inputs, change.original, change.corrected)) == changes
}

// The report's regions and corrected table have to be right already.
fn World.expect_text(self, report: Report, promises: [Promise]) {
  untested = @untested(promises)
  var lines: List<Text> = report.regions.map(region => "{region}")
  if lines.is_empty() and untested.is_empty() { lines.push("Every promise holds on the grid.") }
  if lines.is_empty() { lines.push("No promise is broken on the grid.") }
  for promise in untested { lines.push("Not tested: {promise}") }
  lines.extend(@correction_lines(report.corrected))
  expect "{report}" == lines.join("\n")
}
