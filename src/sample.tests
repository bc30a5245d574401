// The studio in which many scenes begin, at hour 6. In annealer K, load A is
// planned for 8 with Ann's vase, promised for 18, and B for 12 with Bo's bowl, promised for 22. In
// J, load C is planned for 13, and is empty.
import server/scenarios { Reply, TestClient, move_clock }
import ./studio { add_annealer, add_load, add_member, add_piece, supply_table, with_server }

pub data Sample {
  k: Text,
  j: Text,
  a: Text,
  b: Text,
  c: Text,
  ann: TestClient,
  bo: TestClient,
  vase: Reply,
  bowl: Reply,
}

pub fn with_sample(scene: fn(Sample)) {
  with_server(() => {
    move_clock(6h)
    expect supply_table([(6, 4), (12, 8)]).status() == 200
    (k, j, ann, bo) = (add_annealer(), add_annealer(), add_member("Ann"), add_member("Bo"))
    (a, b, c) = (add_load(k, 8), add_load(k, 12), add_load(j, 13))
    (vase, bowl) = (add_piece(ann, a, 6), add_piece(bo, b, 6))
    scene(Sample { k, j, a, b, c, ann, bo, vase, bowl })
  })
}
