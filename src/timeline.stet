// Codes which type of frame came when.
import ./departures
import ./recording { Time }
import ./wire { Malformed }

const all_bits = u64.max_value()

pub fn write(edit out: List<u8>, order: [u32], times: [Time]) {
  var delays = List<u64>(), previous = u64(0)
  for time in times {
    delays.push(departures.between(previous, u64(time), all_bits))
    previous = u64(time)
  }

  wire.put_bytes(edit out, departures.encode(order.map(index => u64(index))))
  wire.put_bytes(edit out, departures.encode(delays))
}

pub fn read(edit input: wire.Reader, count: Size) -> (List<u32>, List<Time>) fails Malformed {
  order = departures.decode(input.bytes(), count).map(index => u32.of(index) else fail Malformed {})
  var times = List<Time>(), previous = u64(0)
  for delay in departures.decode(input.bytes(), count) {
    previous = departures.apply(previous, delay, all_bits)
    times.push(Time.of(previous) else fail Malformed {})
  }

  (order, times)
}
