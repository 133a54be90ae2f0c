// The stretches of one straight line across a picture that are dark, as it's painted over.

// The places from `start` up to `end`.
pub data Run { start: Int, end: Int } where start < end

pub spec fn Run.has(self, place: Int) -> Bool { @start <= place < @end }

pub fn Run.length(self) -> Int { @end - @start }
pub fn Run.middle(self) -> Int { @start + @length() / 2 }

// They're in order, and no two touch.
pub type Runs { pub readonly dark: List<Run> = [] }
  claim are_apart(@dark)

spec fn are_apart(runs: [Run]) -> Bool {
  every i in 0..runs.size {
    every j in i + 1..runs.size { runs[i].end < runs[j].start }
  }
}

pub fn Runs.new() -> Runs { Runs {} }

pub spec fn Runs.is_dark(self, place: Int) -> Bool {
  any run in @dark { run.has(place) }
}

pub fn Runs.paint(edit self, run: Run, is_dark: Bool) {
  // The paint covers whatever was under it, and changes nothing else.
  claim every place: Int {
    @is_dark(place) == if run.has(place) { is_dark } else { (old self).is_dark(place) }
  }

  // The runs from `first` up to `end` are the ones that the paint touches.
  first = @dark.partition_point(other => other.end < run.start)
  end = @dark.partition_point(other => other.start <= run.end)
  if first == end {
    if is_dark { @dark.insert(first, run) }
    return
  }

  (low, high) = (@dark[first].start, @dark[end - 1].end)
  if is_dark {
    @dark[first] = Run { start: min(low, run.start), end: max(high, run.end) }
    @dark.remove_range(first + 1, end)
  } else {
    @dark.remove_range(first, end)
    if high > run.end { @dark.insert(first, Run { start: run.end, end: high }) }
    if low < run.start { @dark.insert(first, Run { start: low, end: run.start }) }
  }
}

// The dark run that has a place, if any does.
pub fn Runs.around(self, place: Int) -> Run? {
  run = try @dark.get(@dark.partition_point(other => other.end <= place))
  if run.start <= place { run } else { none }
}
