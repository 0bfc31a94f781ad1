// A job as it was saved while it could have only one size of pipe.
import json { Json }
import ./compass { Axis }
import ./pipes { Pipe }
import ./sketch { Measurement }
import ./stock { Allowances }

pub data JobV1 { sketch: SketchV1, stock: StockV1 }

pub JobV1 is Json

pub data StockV1 { pipe: Pipe, allowances: Allowances }
pub data StepV1 { low: Size, high: Size, axis: Axis }

pub type SketchV1 {
  pub readonly point_count: Size = 1,
  pub readonly steps: List<StepV1> = [],
  pub readonly valves: List<Size> = [],
  pub readonly measurements: List<Measurement> = [],
}
  claim @point_count > 0
  claim every step in @steps { step.low < @point_count and step.high < @point_count }
  claim every taken in @measurements { taken.low < @point_count and taken.high < @point_count }
  claim every valve in @valves { valve < @point_count }

pub SketchV1 is Json
