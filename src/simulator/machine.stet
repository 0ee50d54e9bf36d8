// A simulated drive behind the controller's registers. It panics if the driver would harm a real
// one. Its time passes only while the driver waits for an interrupt.
import ../controller { Command, Controller, Reading, Setting }
import ../fields { Mark }
import ../mechanism { Direction, Rate, Track, position_count }
import ./disk { Disk, Field, Head }

// What a read finds if it goes on past the end of a field.
const gap_byte = u8(0x4e)

pub type Machine {
  disk: Disk,
  swap: (Int, Disk)?,
  pub readonly now: Int = 0,
  pub readonly carriage: Int,
  pub readonly arrived: Direction = :inward,
  pub readonly visits: List<Visit> = [],
  pub readonly turning_time: Int = 0,
  has_moved: Bool = true,  // since the last read
  motor_started: Int? = none,
  settled_at: Int = 0,
  side: mechanism.Side = 0,
  rate: Rate = :k250,
  timer: u32 = 0,
  length: u32 = 0,
  running: Command? = none,
  cause: u32 = 0,
  buffer: List<u8> = [],
}

// A stretch of reading on one track. These record the disk's wear, whatever the driver believes.
pub data Visit { track: Track, arrived: Direction, from: Int, until: Int }

// The head starts wherever the last job left it.
pub fn Machine.new(take disk: Disk, carriage: Int = 37) -> Machine {
  require -1 <= carriage <= position_count

  Machine { swap: disk.swap(), disk, carriage }
}

pub fn Machine.is_motor_on(self) -> Bool { @motor_started is not none }

pub Machine is Controller {
  fn write(edit self, register: Setting, value: u32) {
    if @running is not none { panic("a register was written during a command") }
    match register {
      :control => @set_control(value)
      :timer => @timer = value
      :length => @length = value
      :command => {
        if @cause != 0 { panic("the last interrupt wasn't cleared") }
        @running = Command.all.first_where(command => command.code == value)
          else panic("there's no such command")
      }
    }
  }

  fn read(edit self, register: Reading) -> u32 {
    match register {
      :status => {
        home = if @carriage <= 0 { controller.status_home } else { 0 }
        changed = if @swap is some((time, _)) and time <= @now {
          controller.status_changed
        } else {
          0
        }

        home | changed
      }
      :cause => replace(edit @cause, 0)
      :clock => u32.wrap(@now)
    }
  }

  fn wait_for_interrupt(edit self) {
    command = @running.take() else panic("no interrupt will ever come")
    @cause = controller.cause_done
    match command {
      :step_in => @step(:inward)
      :step_out => @step(:outward)
      :sleep => @advance_to(@now + @timer)
      :read_header => @read_field(:header)
      :read_data => @read_field(:payload)
    }
  }

  fn read_buffer(edit self) -> List<u8> { replace(edit @buffer, []) }
}

fn Machine.set_control(edit self, value: u32) {
  @motor_started = if value & controller.control_motor == 0 {
    none
  } else {
    @motor_started else @now
  }

  @side = Int((value >> controller.control_side_shift) & 1)
  @rate = Rate.all[(value >> controller.control_rate_shift) & 3]
}

fn Machine.advance_to(edit self, time: Int) {
  if @is_motor_on() { @turning_time += time - @now }
  @now = time
}

fn Machine.step(edit self, direction: Direction) {
  @carriage += direction.step
  if @carriage < -1 or @carriage > position_count { panic("the head was driven into its stop") }
  @arrived = direction
  @has_moved = true
  @advance_to(@now + mechanism.step_time)
  @settled_at = @now + mechanism.settle_time
}

fn Machine.read_field(edit self, mark: Mark) {
  started = @motor_started else panic("a read began with the motor off")
  if @now < started + mechanism.spin_up_time { panic("a read began before the motor was at speed") }
  if @now < @settled_at { panic("a read began before the head had settled") }
  position = mechanism.Position.of(@carriage) else panic("a read began outside the disk")

  head = Head { track: Track { position, side: @side }, arrived: @arrived, rate: @rate }
  from = @now
  if @next_field(mark, head, from + @timer) is some(field) {
    @buffer = List.filled_by(@length, i => field.bytes.get(i) else gap_byte)
    @advance_to(field.at + @rate.time_for(fields.mark_size + Int(@length)))
  } else {
    @cause = controller.cause_no_mark
    @advance_to(from + @timer)
  }

  @record_wear(head.track, from)
}

// A field comes from whichever disk is in the drive when its mark passes.
fn Machine.next_field(self, mark: Mark, head: Head, until: Int) -> Field? {
  (time, second) = @swap else return @disk.next_field(mark, head, @now, until)
  @disk.next_field(mark, head, @now, min(time, until))
    else second.next_field(mark, head, max(time, @now), until)
}

fn Machine.record_wear(edit self, track: Track, from: Int) {
  if not @has_moved and edit @visits.last() is some(visit) and visit.track == track {
    visit.until = @now
  } else {
    @visits.push(Visit { track, arrived: @arrived, from, until: @now })
  }

  @has_moved = false
}
