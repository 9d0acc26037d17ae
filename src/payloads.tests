import random
import ./fields
import ./helpers { table_of }
import ./meter { Meter }
import ./rules { Check, Counter }

fn written(rows: Table, kept: [Kept]) -> List<u8> {
  var out = List<u8>()
  write(edit out, rows, kept)
  out
}

fn keep_paying(proposed: [Rule], rows: Table) -> List<Kept> {
  var meter = Meter(rows)
  ledger.keep_paying(proposed, edit meter)
}

const proposals: List<Rule> = [
  Rule {
    field: fields.byte(0).part(0, 4),
    pattern: :counter(Counter { step: 1, low: 0, high: 15 }),
  },
  Rule { field: fields.word(0, 2, :little).part(4, 16), pattern: :slow },
  Rule { field: fields.byte(2), pattern: :constant(0x55) },
  Rule {
    field: fields.byte(4),
    pattern: :check(Check { checksum: :sum, from: 0, to: 4, seed: 0 }),
  },
]

type Percent = Int where 0 <= it <= 100

// Rows that follow the proposals, until each byte is replaced by noise with its own chance.
fn noisy_rows(count: Size, noise: [Percent; 5], seed: Int) -> Table {
  var rng = random.new(seed)
  table_of(count, row => {
    var payload: List<Int> = [row % 16 + row / 40 * 16, 9, 0x55, rng.below(256)]
    payload.push(payload.sum())
    for at, percent in noise {
      if rng.below(100) < percent { payload[at] = rng.below(256) }
    }

    payload
  })
}

test "the payloads come back, and would be larger without any one of the kept rules" (
  extra_rows: u8,
  noise: [Percent; 5],
  seed: Int,
) {
  rows = noisy_rows(min_frames + Int(extra_rows), noise, seed)
  kept = keep_paying(proposals, rows)
  packed = written(rows, kept)
  var input = wire.Reader(packed), restored = List<Table>()
  restore_all([read(edit input, rows.frame_type, rows.count)], each => restored.push(each))
  expect restored == [rows]

  for i, each in kept {
    growth = written(rows, kept[..i] + kept[i + 1..]).size - packed.size
    expect growth > 0 and growth == each.spared - each.column.bytes.size
  }
}

test "rules that hold are kept, and those that don't are dropped" {
  expect keep_paying(proposals, noisy_rows(200, [2; 5], 1)).size == 4
  expect keep_paying(proposals, noisy_rows(200, [100; 5], 1)).size == 0
}

test "a rule that always holds is dropped if it has too few frames to pay for itself" {
  expect keep_paying(proposals[3..], noisy_rows(7, [0; 5], 1)).size == 0
  expect keep_paying(proposals[3..], noisy_rows(8, [0; 5], 1)).size == 1
}

test "a rule is dropped if the rest of its byte already tells its bits" {
  var rng = random.new(1)
  rows = table_of(2_000, _ => if rng.below(10) == 0 { [0x11] } else { [0] })
  mostly_zero = Rule { field: fields.byte(0).part(0, 4), pattern: :constant(0) }
  expect keep_paying([mostly_zero], rows).size == 0
}
