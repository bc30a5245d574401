// The manager's table, which turns a thickness into hours of cooling.
import json { Json }
import server/store

pub type Millimeters = Int where 1 <= it <= 1_000
pub type Hours = Int where 1 <= it <= 10_000

pub data Row { up_to_mm: Millimeters, hours: Hours }
pub Row is Json

pub type CoolingTable { pub readonly rows: List<Row> }
  // A thicker piece never gets a shorter cycle.
  // allow(slow-guard): no two rows have the same thickness, so there are at most 1,000.
  claim every i in 0..@rows.size, j in i + 1..@rows.size {
    @rows[i].up_to_mm < @rows[j].up_to_mm and @rows[i].hours <= @rows[j].hours
  }

pub CoolingTable is store.Row

// A new studio has no rows, so no piece can be booked yet.
pub fn CoolingTable.new() -> CoolingTable { CoolingTable { rows: [] } }

// Returns none unless each row is thicker than the one before it, and takes at least as long.
pub fn CoolingTable.of(take rows: List<Row>) -> CoolingTable? {
  claim if result is some(made) { made.rows == old rows }

  is_rising = every i in 1..rows.size {
    rows[i - 1].up_to_mm < rows[i].up_to_mm and rows[i - 1].hours <= rows[i].hours
  }

  if is_rising { CoolingTable { rows } } else { none }
}

// A thickness between two rows takes the thicker one. Returns none for one past the last row, since
// a guess could crack the piece.
pub fn CoolingTable.hours_for(self, thickness_mm: Millimeters) -> Hours? {
  claim (result is none) == every row in @rows { row.up_to_mm < thickness_mm }

  // It's the shortest cycle that the table allows for this thickness.
  claim if result is some(hours) {
    (any row in @rows { thickness_mm <= row.up_to_mm and row.hours == hours })
      and every row in @rows { row.up_to_mm < thickness_mm or hours <= row.hours }
  }

  @rows.first_where(row => thickness_mm <= row.up_to_mm)?.hours
}

// A cycle that's long enough for the thickest piece is long enough for the others.
pub proof fn thicker_is_never_quicker(
  cooling: CoolingTable,
  thin: Millimeters,
  thick: Millimeters,
) {
  require thin <= thick
  claim if cooling.hours_for(thick) is some(longer) {
    cooling.hours_for(thin) is some(shorter) and shorter <= longer
  }
}
