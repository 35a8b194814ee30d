// Estimates how many rows the source holds, from every offset that was tried.

import ./drawn { Drawn }
import ./source { Source }

pub type Total =
  | exactly(Size)  // Every record was drawn.
  | about(Size)
  | unknown  // No offset that was tried lay near a record's start.

pub Total is Shown {
  fn text(self) -> LogLine {
    match self {
      :exactly(count) => "exactly {count}"
      :about(count) => "about {count}"
      :unknown => "an unknown number"
    }
  }
}

// The shares of all the offsets add up to the number of rows, so the mean share of some
// random ones, times the number of offsets, estimates it.
pub type Estimator {
  pub readonly probes: Int,
  pub readonly has_share: Bool,  // Whether any of them had a share.
  shares: F64,
}

pub fn Estimator.new() -> Estimator { Estimator { probes: 0, has_share: false, shares: 0.0 } }

pub fn Estimator.add(edit self, share: F64?) {
  @probes += 1
  @shares += share else return
  @has_share = true
}

pub fn Estimator.total(self, rows: Source, drawn: Drawn) -> Total {
  if drawn.is_all_of(rows) { return :exactly(drawn.records.size) }

  // With no share to scale, the estimate would be 0 however many records there are.
  if not @has_share { return :unknown }
  scaled = @shares / F64(@probes) * F64(rows.offset_count())
  estimate = scaled.round().to_int() else panic("no share is more than 1")

  // A few probes can suggest the impossible. There's at least one record that wasn't drawn, and
  // each record takes up at least a byte.
  :about(min(max(estimate, drawn.records.size + 1), rows.size))
}
