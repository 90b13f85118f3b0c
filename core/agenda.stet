// The order in which a pass of swaps visits the bundles. It takes them in turn, but goes back at
// once to those that it swaps. The swaps that follow from one bundle's first visit are a *run*.

pub type Agenda {
  // The bundles to visit, with the next one last.
  waiting: List<Int>,
  // How many of those, from the start of the list, have yet to have their first visit.
  unvisited: Int,
  // How many swaps the run has had so far, and how many make a long one.
  run: Int = 0,
  long_run: Int = first_long_run,
}

// Once one swap has led to this many, it's worth trying to skip ahead.
const first_long_run = 16

// A try at skipping ahead may read every distance, and one that fails is likely to fail again. So
// each failure makes the next try wait for a run that's this many times as long. Any factor above 1
// keeps the failures to the logarithm of the longest run, and this one allows four in 4,000 swaps.
const back_off_factor = 4

pub fn Agenda.new(bundle_count: Size) -> Agenda {
  waiting = List.filled_by(bundle_count, at => bundle_count - 1 - at)
  Agenda { waiting, unvisited: bundle_count }
}

pub fn Agenda.next(edit self) -> Int? {
  bundle = try @waiting.pop()
  if @waiting.size < @unvisited { (@unvisited, @run) = (@waiting.size, 0) }
  bundle
}

// One swap often makes way for the next, all along a row of separations. Following that up at once
// saves a pass for each step.
pub fn Agenda.follow_up(edit self, swapped: [Int]) {
  @waiting.extend(swapped)
  @run += 1
}

pub fn Agenda.is_in_long_run(self) -> Bool { @run >= @long_run }

// Call this when skipping ahead didn't help.
pub fn Agenda.back_off(edit self) { @long_run *= back_off_factor }
