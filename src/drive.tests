import ./simulator/description { Description }
import ./simulator/samples { machine_with, small }

with Controller = machine_with(small)

fn started_drive() -> Drive {
  var drive = Drive.new()
  drive.start()
  drive
}

fn Drive.next_header(edit self) -> List<u8>? {
  @read(:header, fields.header_size, @now + mechanism.revolution_time)
}

test "the head finds position 0 from anywhere, before the disk turns" {
  with Controller = machine_with(small, each(-1, 0, 1, 37, position_count)) {
    var drive = started_drive()
    expect Controller.carriage == 0 and Controller.arrived == drive.arrived
    expect drive.stop() == mechanism.spin_up_time and Controller.turning_time == 500_000
    expect not Controller.is_motor_on()
  }
}

// The simulated drive panics if the head hits a stop or reads too soon.
test "each seek ends on its track, from its direction" (seeks: List<(Track, Direction)>) {
  var drive = started_drive()
  for (track, approach) in seeks {
    arrival = drive.now + drive.seek_time(track, approach)
    drive.seek(track, approach)
    expect Controller.now == arrival
    _ = drive.next_header()
    expect Controller.carriage == track.position and Controller.arrived == approach
    expect Controller.visits.last()?.track == track and drive.now == Controller.now
  }
}

test "changing sides takes no time" {
  var drive = started_drive()
  drive.seek(Track { position: 4, side: 0 }, :inward)
  before = drive.now
  drive.seek(Track { position: 4, side: 1 }, :inward)
  expect drive.now == before
}

test "headers are heard only at the disk's rate" {
  with Controller = machine_with(Description { ..small, rate: 500 }) {
    var drive = started_drive()
    rate = each(Rate.all)
    drive.set_rate(rate)
    expect (drive.next_header() is not none) == (rate is :k500)
  }
}

test "time goes on when the controller's clock wraps" {
  var drive = started_drive()
  for _ in 0..3 { drive.sleep(4_000_000_000) }
  expect drive.now == Controller.now and drive.now > 1 << 33
}
