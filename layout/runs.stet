// Finds the runs of neighbors that pass a test.

// The start and end of each longest run of true values.
pub fn find(passes: [Bool]) -> List<(Size, Size)> {
  claim result.all(run => run.0 < run.1 <= passes.size)
  claim every run in result { is_run(passes, run.0, run.1) }
  claim every first in 0..passes.size {
    every past in 0..=passes.size {
      if is_run(passes, first, past) {
        any run in result { run.0 == first and run.1 == past }
      }
    }
  }

  var found = List<(Size, Size)>(), start = 0
  for at in 0..passes.size + 1 {
    invariant start <= at and (start == 0 or start > passes.size or not passes[start - 1])
    invariant every between in start..at { between < passes.size and passes[between] }

    // Every run that has ended so far has been found.
    invariant every first in 0..passes.size {
      every past in 0..at {
        if is_run(passes, first, past) {
          any run in found { run.0 == first and run.1 == past }
        }
      }
    }

    if at < passes.size and passes[at] { continue }
    if start < at { found.push((start, at)) }
    start = at + 1
  }

  found
}

pub spec fn is_run(passes: [Bool], start: Int, end: Int) -> Bool {
  0 <= start < end <= passes.size
    and (start == 0 or not passes[start - 1])
    and (end == passes.size or not passes[end])
    and every at in start..end { passes[at] }
}
