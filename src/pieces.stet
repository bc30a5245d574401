// The routes for members' pieces.
import error
import json { Json }
import server/http { Created, Reply, Request, Response, SignedIn }
import server/verbs { Verbs }
import ./access
import ./cooling { Millimeters }
import ./load { Area, Load, Name, Piece, Status }
import ./paging { WantedPage, loads_per_page }
import ./queue { Booking, NoSuchPiece, NotYours }
import ./refusals
import ./state { database }

pub fn add_routes(edit router: http.Router<Text>) {
  router.read("GET /pieces", list_mine)
  router.read("GET /loads/:id/pieces", list_in_load)
  router.write("POST /loads/:id/pieces", book)
  router.write("DELETE /loads/:id/pieces/:piece", withdraw)
  router.write("POST /loads/:id/pieces/:piece/move", move)
}

pub data PieceView is Json {
  id: Text,
  load: Text,
  owner: Text,
  label: Text,
  thickness_mm: Int,
  area_cm2: Int,
  status: Status,
  expected_ready: Moment,
  promised_pickup: Moment,
  late: Bool,
}

pub fn view(load_id: Str, load: Load, piece: Piece, now: Moment) -> PieceView {
  PieceView {
    id: piece.id,
    load: load_id,
    owner: piece.owner,
    label: piece.label,
    thickness_mm: piece.thickness_mm,
    area_cm2: piece.area_cm2,
    status: load.status(now),
    expected_ready: load.ends,
    promised_pickup: piece.promised,
    late: load.is_late_for(piece),
  }
}

data PieceList is Json { pieces: List<PieceView>, next: Text? = none }

// A page has the caller's pieces in each of its loads, with the latest planned start first.
fn list_mine(caller: SignedIn<Text>, request: Request, wanted: WantedPage) -> PieceList {
  now = Clock.now()
  database.read(request, state => {
    loads = state.loads.all_by(it => it.owner).under(caller.id).reversed()
    page = loads.page(wanted.from, loads_per_page, (id, load) => {
      mine = load.batch.pieces.filter(piece => piece.owner == caller.id)
      mine.map(piece => view(id, load, piece, now))
    })

    PieceList { pieces: page.items.flat_map(pieces => pieces), next: page.next }
  })
}

// The manager sees every piece, and a member only their own.
fn list_in_load(caller: SignedIn<Text>, id: Str) -> PieceList {
  load = error.found(database.state().loads.get(id))
  (person, now) = (access.reader(caller), Clock.now())
  visible = load.batch.pieces.filter(piece => person.may_handle(piece))
  PieceList { pieces: visible.map(piece => view(id, load, piece, now)) }
}

// Shows the piece that has just joined the load.
fn view_newest(load_id: Str, load: Load, now: Moment) -> PieceView {
  view(load_id, load, load.batch.pieces.last() else panic("the piece was just added"), now)
}

data NewPiece is Json { label: Name, thickness_mm: Millimeters, area_cm2: Area }

// The queue is read, tested and saved in one change, so of two members who book at once, the second
// is tested against the first one's promise.
fn book(caller: SignedIn<Text>, request: Request, id: Str, new: NewPiece) -> Response {
  database.write(request, caller, (state, tx) => {
    state.check_open(id, tx.now)
    NewPiece { label, thickness_mm, area_cm2 } = new
    booking = Booking { id: tx.new_id(), owner: tx.user_id, label, thickness_mm, area_cm2 }
    refusals.unless_turned_away(edit state, tried => {
      Created(view_newest(id, tried.book(id, booking, tx.now), tx.now)).respond()
    })
  })
}

fn withdraw(caller: SignedIn<Text>, request: Request, id: Str, piece: Str) -> Response {
  database.write(request, caller, (state, tx) => {
    _ = state.waiting_load(id, tx.now)
    state.withdraw(id, piece, access.writer(tx), tx.now) catch e {
      match e {
        NoSuchPiece(_) => fail error.not_found()
        NotYours(_) => fail error.forbidden("only its owner or the manager can withdraw a piece")
      }
    }

    http.empty(204)
  })
}

data Destination is Json { load: Text }

fn move(
  caller: SignedIn<Text>,
  request: Request,
  id: Str,
  piece: Str,
  to: Destination,
) -> Response {
  database.write(request, caller, (state, tx) => {
    _ = error.check_field("load", state.loads.get(to.load), "isn't known")
    error.check(to.load != id, "a piece can't move to the load that it's in")
    _ = state.waiting_load(id, tx.now)
    refusals.unless_turned_away(edit state, tried => {
      joined = tried.move_piece(id, piece, to.load, access.writer(tx), tx.now) catch e {
        match e {
          NoSuchPiece(_) => fail error.not_found()
          NotYours(_) => fail error.forbidden("only its owner or the manager can move a piece")
          else => fail e
        }
      }

      http.json_of(200, view_newest(to.load, joined, tx.now))
    })
  })
}
