import ./glass { batch, hour, piece }

// A piece takes an hour for each millimeter, up to 40.
fn hour_per_mm() -> CoolingTable {
  rows = List.filled_by(40, i => cooling.Row { up_to_mm: i + 1, hours: i + 1 })
  CoolingTable.of(rows) else panic("the rows rise")
}

fn queue_of(batches: [Batch]) -> List<Load> {
  var loads = List<Load>()
  for next in batches { loads.push(Load(next, loads.last()?.ends else hour(0))) }
  loads
}

fn book_bowl(queue: [Load], thickness_mm: Millimeters, area_cm2: Area = 100) -> List<Load> {
  booking = Booking { id: "bowl", owner: "bo", label: "bowl", thickness_mm, area_cm2 }
  book(queue, booking, hour_per_mm(), 6h)
}

test "a promise is the end of the whole load, plus the slack" {
  expect book_bowl(queue_of([batch(10, [])]), 4)[0].batch.pieces[0].promised == hour(20)

  with_thick = queue_of([batch(10, [piece("a", 30, 99)])])
  expect book_bowl(with_thick, 4)[0].batch.pieces[1].promised == hour(46)
}

test "a thicker piece may use up the slack of others in its load, and no more" {
  queue = queue_of([batch(10, [piece("a", 4, 20)])])
  expect book_bowl(queue, 10)[0].ends == hour(20)
  expect book_bowl(queue, 11) fails Late { .. }
}

test "a delay passes through an empty load and a full one, to a promise behind them" {
  queue = queue_of([
    batch(10, []),
    batch(12, []),
    batch(14, [piece("a", 4, 99)]),
    batch(20, [piece("b", 4, 30)]),
  ])

  expect book_bowl(queue, 12).map(load => load.starts) == [hour(10), hour(22), hour(22), hour(26)]
  expect book_bowl(queue, 13) fails Late(late)
    and late.planned == hour(20)
    and late.ready == hour(31)
}

test "a gap absorbs a delay" {
  queue = queue_of([batch(10, []), batch(50, [piece("a", 4, 54)])])
  expect book_bowl(queue, 40)[1] == queue[1]
}

test "a piece that's off the table or too wide is refused" {
  queue = queue_of([batch(10, [piece("a", 4, 99)])])
  expect book_bowl(queue, 41) fails TooThick {}
  expect book_bowl(queue, 4, area_cm2: 901) fails NoRoom { free_cm2: 900 }
}

test "withdrawing the thickest piece brings later loads forward, as far as their planned starts" {
  queue = queue_of([
    batch(10, [piece("a", 4, 99), piece("b", 20, 99)]),
    batch(12, [piece("c", 4, 99)]),
    batch(25, []),
  ])

  after = withdraw(queue, "b", Person { id: "ann", is_manager: false })
  expect after.map(load => load.starts) == [hour(10), hour(14), hour(25)]
}

test "a piece can be withdrawn from a queue that has a gap in it" {
  held_up = Load(batch(12, [piece("b", 4, 34)]), hour(30))
  queue = queue_of([batch(10, [piece("a", 4, 14)])]) + [held_up]
  expect withdraw(queue, "a", Person { id: "ann", is_manager: false })[1].starts == hour(12)
}

test "a queue that's late takes a piece that delays nobody, and lets any piece go" {
  queue = queue_of([batch(10, [piece("a", 4, 5), piece("b", 2, 5)]), batch(12, [piece("c", 4, 5)])])
  expect book_bowl(queue, 4)[0].batch.pieces[2].promised == hour(20)
  expect book_bowl(queue, 5) fails Late(late) and late.planned == hour(10)
  expect with_table(queue, hour_per_mm()) == queue
  expect withdraw(queue, "a", Person { id: "ann", is_manager: false })[1].ends == hour(16)
}
