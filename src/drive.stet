// Works the motor and the head through the controller's registers.
import ./controller { Command, Controller, Setting }
import ./fields { Mark }
import ./mechanism { Direction, Position, Rate, Side, Track, position_count }

// Any call that waits for the drive may fail with this.
pub data DiskChanged {}

pub spec fn is_change_seen() -> Bool {
  any Controller.read(register) returned value {
    register is :status and value & controller.status_changed != 0
  }
}

// Whether the drive has said, since its last command ended, that the disk is still the same.
pub spec fn is_same_disk() -> Bool {
  not is_change_seen()
    and after Controller.wait_for_interrupt returned _ { Controller.read(:status) called }
}

pub spec fn is_motor_left_off() -> Bool {
  last Controller.write(register, value) returned _
    and register is :control
    and value & controller.control_motor == 0
}

// How far inward the step commands have moved the head.
pub spec fn steps_inward() -> Int {
  Controller.write(:command, Command.step_in.code).calls.size
    - Controller.write(:command, Command.step_out.code).calls.size
}

pub spec fn is_read_command(register: Setting, value: u32) -> Bool {
  register is :command and (value == Command.read_header.code or value == Command.read_data.code)
}

// Whether the control register was last set to this side and rate.
pub spec fn is_selected(side: Side, rate: Rate) -> Bool {
  last Controller.write(:control, value) returned _
    and (value >> controller.control_side_shift) & 1 == side
    and (value >> controller.control_rate_shift) & 3 == Int(rate)
}

pub type Drive {
  pub readonly now: Int = 0,  // microseconds since the driver began
  pub readonly position: Position = 0,
  pub readonly arrived: Direction = :outward,
  last_clock: u32,
  motor_started: Int? = none,
  pub readonly side: Side = 0,
  pub readonly rate: Rate,
}

pub fn Drive.new(rate: Rate? = none) -> Drive {
  Drive { last_clock: Controller.read(:clock), rate: rate else :k250 }
}

// Finds position 0 before it starts the motor, so that the search costs no revolutions.
pub fn Drive.start(edit self) {
  claim fails == is_change_seen()
  claim before Controller.write(register, value) { not is_read_command(register, value) }

  // The sensor is also on outside position 0, so only its inner edge says where the head is.
  @step_until_home_is(false, :inward)
  @step_until_home_is(true, :outward)

  @motor_started = @now
  @write_control()
  @sleep(mechanism.spin_up_time)
}

// How long the motor has been running.
pub fn Drive.turning_time(self) -> Int { @now - (@motor_started else @now) }

// Stops the motor, and returns how long it ran.
pub fn Drive.stop(edit self) -> Int {
  claim is_motor_left_off() and result == (old self).turning_time()
  claim Controller.write(:command, _) never called

  time = @turning_time()
  @motor_started = none
  @write_control()
  time
}

// Brings the head to a track, with its last step in the given direction.
pub fn Drive.seek(edit self, track: Track, approach: Direction) {
  claim fails == is_change_seen()
  claim before Controller.write(register, value) { not is_read_command(register, value) }
  claim before Controller.write(register, _) {
    if is_change_seen() { register is not :command }
  }

  // The head never hits a stop, and it's given time to settle after its last step.
  claim before Controller.wait_for_interrupt {
    -1 <= old @position + steps_inward() <= position_count
  }

  claim if succeeds {
    after Drive.step returned _ { Drive.sleep(time: u32(mechanism.settle_time)) returned _ }
  }

  claim if succeeds {
    old @position + steps_inward() == track.position
      and @position == track.position
      and @side == track.side
      and is_selected(@side, @rate)
  }

  @side = track.side
  @write_control()
  run_up = @run_up(track.position, approach) else return
  for done in 0..run_up.abs() {
    invariant steps_inward() == if run_up > 0 { done } else { -done }

    @step(if run_up > 0 { :inward } else { :outward })
  }

  @step(approach)
  @position = track.position
  @arrived = approach
  @sleep(mechanism.settle_time)
}

pub fn Drive.seek_time(self, track: Track, approach: Direction) -> Int {
  run_up = @run_up(track.position, approach) else return 0
  (run_up.abs() + 1) * mechanism.step_time + mechanism.settle_time
}

// The steps inward to where a seek's last step begins, or none if the head needn't move.
fn Drive.run_up(self, position: Position, approach: Direction) -> Int? {
  if @position == position and @arrived == approach { return none }
  position - approach.step - @position
}

pub fn Drive.set_rate(edit self, rate: Rate) {
  claim Controller.write(:command, _) never called

  @rate = rate
  @write_control()
}

// Reads the field after the next mark of this kind. Returns none if none comes before the deadline.
pub fn Drive.read(edit self, mark: Mark, length: Size, deadline: Int) -> List<u8>? {
  claim fails == is_change_seen()

  // It gives one command at most, which is set to search for this mark until the deadline.
  claim before Controller.write(register, value) {
    if register is :command {
      Controller.write(:command, _) never called
        and not is_change_seen()
        and value == (if mark is :header { Command.read_header } else { :read_data }).code
        and last Controller.write(:timer, time) returned _
        and time == deadline - old @now
        and last Controller.write(:length, bytes) returned _
        and bytes == length
    }
  }

  // Deadlines are in the controller's own time.
  claim if succeeds and deadline > old @now {
    last Controller.read(:clock) returned clock
      and @now - old @now == clock -% old @last_clock
      and @last_clock == clock
      and after Controller.wait_for_interrupt returned _ { Controller.read(:clock) called }
  }

  // The bytes are that command's.
  claim before Controller.read_buffer {
    last Drive.perform returned cause and cause != controller.cause_no_mark
  }

  claim if succeeds and result is some(field) { last Controller.read_buffer returned field }

  if deadline <= @now { return none }
  Controller.write(:timer, u32(deadline - @now))
  Controller.write(:length, u32(length))
  cause = @perform(if mark is :header { :read_header } else { :read_data })
  if cause == controller.cause_no_mark { none } else { Controller.read_buffer() }
}

fn Drive.step_until_home_is(edit self, wanted: Bool, direction: Direction) {
  claim fails == is_change_seen()

  for _ in 0..=position_count {
    is_home = read_status() & controller.status_home != 0
    if is_home == wanted { return }
    @step(direction)
  }

  panic("the home sensor changes within the carriage's travel")
}

fn Drive.step(edit self, direction: Direction) {
  _ = @perform(if direction is :inward { :step_in } else { :step_out })
}

fn Drive.sleep(edit self, time: u32) {
  claim if succeeds { Controller.write(:command, Command.sleep.code) called }
  claim before Drive.perform(_, _) {
    last Controller.write(:timer, set) returned _ and set == time
  }

  Controller.write(:timer, time)
  _ = @perform(:sleep)
}

// Runs a command to its end, and returns the cause of its interrupt.
fn Drive.perform(edit self, command: Command) -> u32 {
  claim fails == is_change_seen()

  Controller.write(:command, command.code)
  Controller.wait_for_interrupt()

  // The clock wraps every 71 minutes, which is far longer than any command.
  clock = Controller.read(:clock)
  @now += clock -% @last_clock
  @last_clock = clock
  cause = Controller.read(:cause)

  // This has to come after the command, since the disk may have been changed during it.
  _ = read_status()
  cause
}

fn read_status() -> u32 {
  status = Controller.read(:status)
  if status & controller.status_changed != 0 { fail DiskChanged {} }
  status
}

fn Drive.write_control(self) {
  motor = if @motor_started is none { 0 } else { controller.control_motor }
  side = u32(@side) << controller.control_side_shift
  rate = u32(Int(@rate)) << controller.control_rate_shift
  Controller.write(:control, motor | side | rate)
}
