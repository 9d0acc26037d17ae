// What the search for rules knows about one type's payloads. It estimates costs from a sample, so
// that many rules can be tried. The ledger measures those that are chosen.
import random
import ./columns
import ./departures
import ./fields { Field }
import ./recording { Table }
import ./rules { Rule }

const sample_size = 256

// Fewer exceptions in the sample say too little about their cost, and are quick to code in full.
const min_sampled_exceptions = 24

pub type Survey {
  pub readonly rows: read Table,
  pub readonly pairs: Table,  // Rows 2i and 2i + 1 were neighbors.
  flip_counts: List<Int>,     // How often each bit differs from the row before, in all the rows.
}

pub fn Survey.new(rows: Table) -> Survey {
  require rows.count >= 2

  Survey { rows, pairs: sample_pairs(rows), flip_counts: count_flips(rows) }
}

// Takes a pair from a random place in each stretch, since a fixed stride could match a counter's.
fn sample_pairs(rows: Table) -> Table {
  available = rows.count - 1
  count = min(sample_size, available)
  var rng = random.new(0), bytes = List<u8>()
  for i in 0..count {
    row = rng.between(i * available / count, (i + 1) * available / count - 1)
    bytes.extend(rows.at(row))
    bytes.extend(rows.at(row + 1))
  }

  Table { frame_type: rows.frame_type, count: 2 * count, bytes }
}

// Each bit of the index in a byte of its own, so that one addition counts all eight.
const spread_bits: List<u64> = List.filled_by(256, byte => {
  var spread = u64(0)
  for bit in 0..8 { spread |= u64((byte >> bit) & 1) << (8 * bit) }
  spread
})

fn count_flips(rows: Table) -> List<Int> {
  size = rows.frame_type.size
  var counts = List.filled(8 * size, 0)
  for start in 1..rows.count by 255 {
    for index in 0..size {
      var packed = u64(0)
      for row in start..min(start + 255, rows.count) {
        at = row * size + index
        packed += spread_bits[rows.bytes[at] ^ rows.bytes[at - size]]
      }

      for bit, count in packed.le_bytes() { counts[8 * index + bit] += count }
    }
  }

  counts
}

// How often each of a field's bits flips, from the lowest up.
pub fn Survey.flips(self, field: Field) -> List<Int> {
  List.filled_by(field.width, bit => @flips_at(field, bit))
}

pub inline fn Survey.flips_at(self, field: Field, bit: Int) -> Int {
  at = field.shift + bit
  @flip_counts[8 * field.byte_at(at / 8) + at % 8]
}

pub fn Survey.rule_cost(self, rule: Rule) -> Int {
  if @is_worth_sampling() {
    both = rule.departures_in(@pairs)
    series = List.filled_by(sample_size, i => both[2 * i + 1])
    if series.count(departure => departure != 0) >= min_sampled_exceptions {
      return columns.describe(rule).size
        + departures.encode(series).size * @rows.count / sample_size
    }
  }

  columns.encode(rule, @rows).bytes.size
}

pub fn Survey.plain_cost(self, field: Field) -> Int {
  var cost = 0
  for place in 0..field.byte_count() {
    (index, bits) = (field.byte_at(place), field.bits_at(place))
    cost += if @is_worth_sampling() {
      (columns.encode_plain(@pairs, index, bits).size - 1) * @rows.count / @pairs.count
    } else {
      columns.encode_plain(@rows, index, bits).size
    }
  }

  cost
}

fn Survey.is_worth_sampling(self) -> Bool { @rows.count > 2 * sample_size }
