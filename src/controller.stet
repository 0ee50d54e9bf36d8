// The invented controller. This port is all that the driver knows of the drive and its disk.
//
// The driver sets up the registers, writes a command, and waits for its interrupt. It then reads
// `cause`, which clears the interrupt. Only one command runs at a time. The controller knows
// nothing of layouts or checksums, and it leaves the motor's and the head's delays to the driver.

pub port Controller {
  write(register: Setting, value: u32)
  read(register: Reading) -> u32
  wait_for_interrupt()

  // Transfers the bytes of the field that was read last.
  read_buffer() -> List<u8>
}

// The registers that can be written.
pub type Setting =
  | control  // bit 0 runs the motor, bit 1 selects the side, and bits 2 and 3 the data rate
  | timer    // the microseconds for which a command sleeps, or searches for its mark
  | length   // the bytes to read after a mark
  | command  // starts the Command with this code

// The registers that can be read.
pub type Reading =
  | status
  | cause
  | clock  // counts microseconds, and wraps

pub const control_motor = u32(1)
pub const control_side_shift = 1
pub const control_rate_shift = 2

pub const status_home = u32(1)  // The head is at position 0, or the step outside it.

// The disk has been changed. This stays set, but it doesn't interrupt a command, so a read may
// finish with the new disk's bytes.
pub const status_changed = u32(2)

pub const cause_done = u32(1)
pub const cause_no_mark = u32(2)  // The timer ran out before a mark came.

// A read takes the next mark of its kind, whichever sector that belongs to. Once it has found the
// mark, it finishes even if the timer runs out.
pub table Command | code: u32 {
  step_in         | 1
  step_out        | 2
  sleep           | 3
  read_header     | 4
  read_data       | 5
}
