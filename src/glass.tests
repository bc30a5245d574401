// Sample values for the tests that need no server.
import ./cooling { Hours }
import ./load { Area, Batch, Piece }

pub fn hour(number: Int) -> Moment { Moment.epoch() + number * 1h }

// Returns a piece of Ann's that's as many millimeters thick as it needs hours.
pub fn piece(id: Str, hours: Hours, promised: Int, area_cm2: Area = 100) -> Piece {
  Piece {
    id,
    owner: "ann",
    label: "vase",
    thickness_mm: hours,
    area_cm2,
    hours,
    promised: hour(promised),
  }
}

// Returns a batch for an annealer with 1,000 cm² of shelf.
pub fn batch(planned: Int, pieces: [Piece]) -> Batch {
  var made = Batch("kiln", 1_000, hour(planned))
  for each_piece in pieces {
    made = made.with_piece(each_piece) else panic("the pieces fit")
  }

  made
}
