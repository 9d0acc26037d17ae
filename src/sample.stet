// A simulated plant, since the bus is invented and there are no real recordings to try.
//
// A controller polls a drive and a valve island every 20 ms, and a thermometer every 100 ms.
// Replies jitter, a few frames are missed or garbled, and an alarm breaks in now and then.
import random
import ./lines
import ./recording { Time }

const start_time = 1_800_000_000_000_000
const round_time = 20_000
const rounds_per_second = 1_000_000 / round_time

pub type Plant {
  rng: random.Rng,
  round: Size = 0,
  speed: Int = 1_500,
  torque: Int = 2_300,
  valves: u8 = 0,
  inlet: Int = 500,
  outlet: Int = 2_050,
}

pub fn Plant.new(seed: Int) -> Plant { Plant { rng: random.new(seed) } }

// Returns the text of the next stretch of the recording.
pub fn Plant.record(edit self, seconds: Size) -> List<u8> {
  var text = List<u8>()
  for _ in 0..seconds * rounds_per_second {
    start = start_time + @round * round_time
    @send(edit text, start, 0x010, u16.wrap(@round).be_bytes())

    drive = @drive_status()
    @send(edit text, start + 1_200 + @jitter(), 0x110, drive)
    valves = @valve_status()
    @send(edit text, start + 2_500 + @jitter(), 0x120, valves)

    if @round % 5 == 1 {
      @send(edit text, start + 4_000, 0x200, [])
      temperatures = @temperatures()
      @send(edit text, start + 4_700 + @jitter(), 0x200, temperatures)
    }

    if @one_in(3_000) {
      alarm = @rng.bytes(4)
      @send(edit text, start + @rng.between(6_000, 19_000), 0x7f0, alarm)
    }

    @round += 1
  }

  text
}

fn Plant.send(edit self, edit text: List<u8>, time: Time, id: u16, payload: [u8]) {
  if @one_in(2_000) { return }
  if payload.is_empty() or not @one_in(5_000) {
    lines.put_line(edit text, time, id, payload)
  } else {
    var garbled = copy payload
    garbled[@rng.below(payload.size)] ^= u8(1) << @rng.below(8)
    lines.put_line(edit text, time, id, garbled)
  }
}

// A state and a four-bit counter, speed and torque with their low bytes first, a version and a sum.
fn Plant.drive_status(edit self) -> [u8; 8] {
  @speed = @wander(@speed, 4)
  @torque = @wander(@torque, 10)

  var payload: [u8; 8] = [0xa0 | u8(@round % 16), 0, 0, 0, 0, 0x02, 0x17, 0]
  payload.store_le16(1, u16(@speed))
  payload.store_le16(3, u16(@torque))
  payload[7] = u8.wrap(payload.sum(byte => Int(byte)) + 0x11)
  payload
}

// A bit for each valve, a spare byte, a counter from 0 to 14 in the high half of a byte, and an
// XOR.
fn Plant.valve_status(edit self) -> [u8; 4] {
  if @one_in(100) { @valves ^= u8(1) << @rng.below(8) }
  counter = u8(@round % 15) << 4
  [@valves, 0xff, counter, @valves ^ 0xff ^ counter]
}

// Two 12-bit readings with their high bits first, a counter that goes up by 3, and a negated sum.
fn Plant.temperatures(edit self) -> [u8; 5] {
  @inlet = @wander(@inlet, 3)
  @outlet = @wander(@outlet, 3)

  var payload = [u8(0); 5]
  payload.store_be32(0, u32((@inlet << 20) | (@outlet << 8) | (@round / 5 * 3 % 256)))
  payload[4] = u8.wrap(-payload.sum(byte => Int(byte)))
  payload
}

// A reading moves once in so many polls, and stops at the ends of its sensor's range.
fn Plant.wander(edit self, reading: Int, polls: Int) -> Int {
  if @one_in(polls) { (reading + @rng.between(-3, 3)).clamp(0, 4_095) } else { reading }
}

fn Plant.jitter(edit self) -> Int { @rng.below(3) - @rng.below(3) }

fn Plant.one_in(edit self, count: Int) -> Bool { @rng.below(count) == 0 }
