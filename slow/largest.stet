// The largest board that the limits allow: 500 loads of 200 pieces. It takes a minute or two. Build
// it, and run it in an empty folder, with the server's path in PROGRAM, a free port in PORT and
// that port's address in URL.
import ../test/full_board

fn main() { full_board.run(500) }
