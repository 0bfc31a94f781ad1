// A job as it was saved before it had a stock length.
import json { Json }
import ./first_format { JobV1 }
import ./length { Length }
import ./pipes { Kind }
import ./sketch { Sketch }
import ./stock { Stock }

pub data JobV2 { sketch: Sketch, stock: StockV2 }

pub JobV2 is Json {
  version = 2

  fn upgrade(take old: JobV1) -> JobV2 {
    JobV2 {
      sketch: Sketch.upgraded(old.sketch, old.stock.pipe.bore),
      stock: StockV2.of(Stock.with_own(old.stock.pipe, old.stock.allowances)),
    }
  }
}

pub data StockV2 {
  kind: Kind,
  elbows: [Length; 3],
  tee_runs: [[Length; 3]; 3],
  tee_branches: [[Length; 3]; 3],
  valves: [Length; 3],
  sockets: [Length; 3],
  couplings: [Length; 3],
  reducers: [Length; 3],
}

fn StockV2.of(stock: Stock) -> StockV2 {
  Stock { kind, elbows, tee_runs, tee_branches, valves, sockets, couplings, reducers, .. } = stock
  StockV2 { kind, elbows, tee_runs, tee_branches, valves, sockets, couplings, reducers }
}

pub fn StockV2.upgraded(self) -> Stock {
  StockV2 { kind, elbows, tee_runs, tee_branches, valves, sockets, couplings, reducers } = self
  Stock { kind, elbows, tee_runs, tee_branches, valves, sockets, couplings, reducers, length: 0 }
}
