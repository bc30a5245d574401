// The route by which the manager learns whose pieces are late.
import format
import json { Json }
import server/http { Request }
import server/store
import server/verbs { Verbs }
import ./access { Manager }
import ./paging { WantedPage, loads_per_page }
import ./pieces { PieceView }
import ./state { Slot, State, database }

pub fn add_routes(edit router: http.Router<Text>) { router.read("GET /late-pieces", list) }

data LatePiece is Json { piece: format.Flat<PieceView>, owner_name: Text }
data LateList is Json { pieces: List<LatePiece>, next: Text? }

// A page has the late pieces of each of its loads, with the one that ends soonest first. Loads fill
// the pages by planned start and id, since those never change, and so no load can cross a cursor.
fn list(_: Manager, request: Request, wanted: WantedPage) -> LateList {
  now = Clock.now()
  database.read(request, state => {
    late = late_loads(state, now)
    page = late.all().page<Slot>(wanted.from, loads_per_page, (_, slot) => slot)
    soonest_first = page.items.sorted_by(slot => (slot.ends, slot.id[..]))
    LateList {
      pieces: soonest_first.flat_map(slot => late_in(state, slot.id, now)),
      next: page.next,
    }
  })
}

// Returns the late loads that aren't done, by planned start and id. A saved index in that order
// would have to be walked past all those that are done.
fn late_loads(state: State, now: Moment) -> store.Table<(Moment, Text), Slot> {
  var late = store.Table<(Moment, Text), Slot>()
  for slot in state.slots(now) {
    if state.loads.read(slot.id, load => load.late_count() > 0) == true {
      late.insert((slot.planned, slot.id), slot)
    }
  }

  late
}

fn late_in(state: State, id: Str, now: Moment) -> List<LatePiece> {
  load = state.loads.get(id) else panic("the id came from the store")
  load.batch.pieces.filter(piece => load.is_late_for(piece)).map(piece => LatePiece {
    piece: format.Flat(pieces.view(id, load, piece, now)),

    // A manager isn't a member, and their id is their name.
    owner_name: state.members.get(piece.owner)?.name else piece.owner,
  })
}
