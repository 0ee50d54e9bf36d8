import sim
import tasks
import ./description
import ./samples { machine_with, small }

// Runs a command, and returns the cause of its interrupt.
fn perform(command: Command, timer: u32 = 0, length: u32 = 0) -> u32 {
  Controller.write(:timer, timer)
  Controller.write(:length, length)
  Controller.write(:command, command.code)
  Controller.wait_for_interrupt()
  Controller.read(:cause)
}

fn spin_up() {
  Controller.write(:control, controller.control_motor)
  _ = perform(:sleep, 500_000)
}

test "a header and its data are read through the registers"
    with Controller = machine_with(small, 2) {
  spin_up()
  expect perform(:read_header, 200_000, 6) == controller.cause_done
  expect Controller.read_buffer()[..4] == [1, 0, 4, 0]
  expect Controller.read(:clock) == 520_000 + 10 * 32
  expect perform(:read_data, 2000, 130) == controller.cause_done
  expect Controller.read_buffer().starts_with("Ann, cylinder 1, side 0, sector 4")
  expect Controller.visits.size == 1 and Controller.turning_time == 520_000 + (44 + 134) * 32
}

test "a search at the wrong rate runs out of time" with Controller = machine_with(small, 2) {
  spin_up()
  Controller.write(:control, 0b1001)
  expect perform(:read_header, 200_000, 6) == controller.cause_no_mark
  expect Controller.read(:clock) == 700_000 and Controller.read(:cause) == 0
}

test "the home sensor is on at the rim" with Controller = machine_with(small, 1) {
  expect Controller.read(:status) == 0
  _ = perform(:step_out)
  expect Controller.read(:status) == controller.status_home
}

test "a disk swapped after a header supplies that header's data" {
  with Controller = machine_with(description.Description { ..small, swap_after_ms: 521 }, 2) {
    spin_up()
    _ = perform(:read_header, 200_000, 6)
    expect Controller.read(:status) == 0
    expect perform(:read_data, 2000, 130) == controller.cause_done
    expect Controller.read_buffer().starts_with("Second disk, cylinder 1, side 0, sector 4")
    expect Controller.read(:status) == controller.status_changed
  }
}

type Abuse = hit_stop | read_stopped | read_spinning_up | read_unsettled | wait_for_nothing

fn commit(abuse: Abuse) {
  with Controller = machine_with(small, 0) {
    match abuse {
      :hit_stop => for _ in 0..2 { _ = perform(:step_out) }
      :read_stopped => _ = perform(:read_header)
      :read_spinning_up => {
        Controller.write(:control, controller.control_motor)
        _ = perform(:sleep, 499_999)
        _ = perform(:read_header)
      }
      :read_unsettled => {
        spin_up()
        _ = perform(:step_in)
        _ = perform(:sleep, 14_999)
        _ = perform(:read_header)
      }
      :wait_for_nothing => Controller.wait_for_interrupt()
    }
  }
}

test "abusing the drive is a panic" {
  sim.allow_panics(1)
  abuse = each(Abuse.all)
  expect tasks.isolated(() => commit(abuse)) fails tasks.StopReport { .. }
}
