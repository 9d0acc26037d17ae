// What the search for rules knows about one type's payloads. It estimates costs from a sample, so
// that many rules can be tried. The ledger measures those that are chosen.
import random
import ./columns
import ./departures
import ./fields { Field }
import ./guesses
import ./meter { Constants, Meter }
import ./recording { Table, count_differences }
import ./rules { Rule }
import ./series { Series }

const sample_size = 256

// Fewer exceptions in the sample say too little about their cost, and are quick to code in full.
const min_sampled_exceptions = 24

pub type Survey {
  pub readonly rows: read Table,
  pub readonly pairs: Table,        // Rows 2i and 2i + 1 were neighbors.
  pub readonly changes: List<Int>,  // How often each byte differs from the row before.
  flip_counts: List<Int>,           // The same, for each bit.
}

pub fn Survey.new(rows: Table) -> Survey {
  require rows.count >= 2

  changes = List.filled_by(rows.frame_type.size, index => {
    count_differences(rows.column(index)[1..], rows.column(index)[..rows.count - 1])
  })

  Survey { rows, pairs: sample_pairs(rows), changes, flip_counts: count_flips(rows) }
}

// Takes a pair from a random place in each stretch, since a fixed stride could match a counter's.
fn sample_pairs(rows: Table) -> Table {
  available = rows.count - 1
  count = min(sample_size, available)
  var rng = random.new(0), picked = List<Int>()
  for i in 0..count {
    picked.push(rng.between(i * available / count, (i + 1) * available / count - 1))
  }

  var pairs = Table { frame_type: rows.frame_type, count: 2 * count }
  pairs.bytes.grow_by(pairs.count * rows.frame_type.size, 0)
  for index in 0..rows.frame_type.size {
    column = rows.column(index)
    edit sampled = pairs.column(index)
    for i, row in picked { sampled.store_le16(2 * i, column.load_le16(row)) }
  }

  pairs
}

const lane_count = 32

// A lane counts in one byte, which holds this many flips.
const max_lane_count = 255

simd fn count_flips(rows: Table) -> List<Int> {
  var counts = List.filled(8 * rows.frame_type.size, 0)
  for index in 0..rows.frame_type.size {
    if rows.constant_at(index) is not none { continue }

    column = rows.column(index)
    var row: Size = 0
    while row + lane_count < column.size {
      var flips = [[u8(0); lane_count]; 8]
      for _ in 0..max_lane_count {
        if row + lane_count >= column.size { break }
        var changed = [u8(0); lane_count]
        for k in 0..lane_count { changed[k] = column[row + k] ^ column[row + 1 + k] }
        for bit in 0..8 {
          for k in 0..lane_count { flips[bit][k] = flips[bit][k] +% ((changed[k] >> bit) & 1) }
        }

        row += lane_count
      }

      for bit in 0..8 {
        var total = u16(0)
        for k in 0..lane_count { total = total +% u16(flips[bit][k]) }
        counts[8 * index + bit] += total
      }
    }

    var last_flips = u64(0)
    for at in row + 1..column.size { last_flips += spread_bits[column[at] ^ column[at - 1]] }
    for bit, count in last_flips.le_bytes() { counts[8 * index + bit] += count }
  }

  counts
}

// Each bit of the index in a byte of its own, so that one addition counts all eight.
const spread_bits: List<u64> = List.filled_by(256, byte => {
  var spread = u64(0)
  for bit in 0..8 { spread |= u64((byte >> bit) & 1) << (8 * bit) }
  spread
})

// How often each of a field's bits flips, from the lowest up.
pub fn Survey.flips(self, field: Field) -> List<Int> {
  List.filled_by(field.width, bit => @flips_at(field, bit))
}

pub inline fn Survey.flips_at(self, field: Field, bit: Int) -> Int {
  at = field.shift + bit
  @flip_counts[8 * field.byte_at(at / 8) + at % 8]
}

// A quiet byte changes in at most one frame in so many.
const quiet_one_in = 3

pub fn Survey.is_quiet(self, index: Int) -> Bool { @are_few_changes(@changes[index]) }

// Whether a byte with this many changes would be quiet.
pub fn Survey.are_few_changes(self, changes: Int) -> Bool { quiet_one_in * changes <= @rows.count }

// The value that a byte has in most of the sample, if there is one.
pub fn Survey.usual_value(self, index: Int) -> u32? {
  guesses.constant(fields.byte(index).values(@pairs))
}

// A byte that's nearly constant lacks its usual value in at most one frame in so many.
const unusual_one_in = 8

// `unusual` counts the frames that lack the usual value. `has_spells` says that they come in runs,
// and not as lone frames, which is how garbled ones come.
pub data NearConstant { usual: u32, unusual: Int, has_spells: Bool }

pub fn Survey.near_constant(self, index: Int) -> NearConstant? {
  usual = try @usual_value(index)
  unusual = @rows.column(index).count(byte => byte != usual)
  if unusual_one_in * unusual > @rows.count { return none }
  NearConstant { usual, unusual, has_spells: unusual > @changes[index] }
}

// The costs of a survey's columns. What `whole` has measured is of use to the ledger too.
pub type Costs { pub whole: Meter, pairs: Meter }

pub fn Costs.new(facts: Survey) -> Costs {
  Costs { whole: Meter(facts.rows), pairs: Meter(facts.pairs) }
}

pub fn Costs.recall(edit self, edit known: Constants) {
  @whole.recall(edit known)
  if @is_worth_sampling() { @pairs.recall(edit known) }
}

pub fn Costs.of_rule(edit self, rule: Rule) -> Int {
  if @is_worth_sampling() {
    series = second_of_each_pair(rule.departures_in(@pairs.rows).words())
    if series.count_nonzero() >= min_sampled_exceptions {
      return columns.describe(rule).size
        + departures.encode(series).size * @whole.rows.count / sample_size
    }
  }

  @whole.rule_size(rule)
}

simd fn second_of_each_pair(both: [u32]) -> Series {
  Series.of(both.size / 2, i => both[2 * i + 1])
}

pub fn Costs.of_plain(edit self, field: Field) -> Int {
  var cost = 0
  for place in 0..field.byte_count() {
    (index, bits) = (field.byte_at(place), field.bits_at(place))
    cost += if @is_worth_sampling() {
      (@pairs.plain_size(index, bits) - 1) * @whole.rows.count / @pairs.rows.count
    } else {
      @whole.plain_size(index, bits)
    }
  }

  cost
}

fn Costs.is_worth_sampling(self) -> Bool { @whole.rows.count > 2 * sample_size }
