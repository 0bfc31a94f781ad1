// All that she has drawn, typed and chosen, which is what a file holds.
import json { Json }
import ./figures { Figures }
import ./old_formats { JobV2 }
import ./pipes { Pipe }
import ./sketch { Measurement, Sketch }

pub data Job { sketch: Sketch, figures: Figures }

pub Job is Json {
  is_saved = true
  version = 3
  figures as "stock"

  fn upgrade(take old: JobV2) -> Job { Job { sketch: old.sketch, figures: old.stock.upgraded() } }
}

pub fn Job.new() -> Job {
  Job { sketch: Sketch.new(:medium), figures: Figures.typical(:copper) }
}

pub fn Job.with_measurement(take self, new: Measurement) -> Job {
  @sketch.measure(new)
  self
}

// Returns the pipes that the job uses, largest first.
pub fn Job.pipes(self) -> List<Pipe> { @sketch.bores().map(bore => @figures.kind.pipe(bore)) }
