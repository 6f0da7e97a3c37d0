// How answers wait for the writes that they saw.

import durable { Seen, majority }
import ./helpers { nobody, read_of, reply_to, singles, three_nodes, write }

test "a read goes by the highest position that it names, in its failure or its ticket" {
  var gate = three_nodes()
  write(edit gate, nobody, majority)
  write(edit gate, nobody, majority)
  expect read_of(edit gate, "R", Seen { through: 4, writes: [3, 9, 1] }) fails error
    and "{error}" == "there's no write 9, since the log ends at 2"
  expect gate.hold_read_of(singles([2, 0, 1]), reply_to("R")).position == 2
  expect gate.held_replies() == 1
}
