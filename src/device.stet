// The one device that all connections share, and what each request does to it. A change runs on a
// draft, so one that's refused leaves the device as it was.
import shared_state { SharedState }
import ./display { Display }
import ./geometry { ColumnCount, RowCount }
import ./protocol { Command, Query, Reply, Status }
import ./refusal { Refusal }

pub shared port Shared = SharedState<Device>

// How many pins can move in one tick.
pub type Power = u16 where it >= 1

pub type Device { display: Display, power: Power }

pub fn new(rows: RowCount, columns: ColumnCount, power: Power) -> SharedState<Device> {
  shared_state.new(Device { display: Display(rows, columns), power })
}

pub fn carry_out(command: Command) fails Refusal {
  shared_state.change(Shared, (device, _) => device.apply(command))
}

fn Device.apply(edit self, command: Command) fails Refusal {
  match command {
    :write(row, line) => @display.write(row, line)
    :tick(count) => @tick(count)
  }
}

// Nothing else happens between these ticks, so one refresh can spend the power of them all.
fn Device.tick(edit self, count: u16) { _ = @display.refresh(Int(count) * @power) }

pub fn answer(query: Query) -> Reply {
  shared_state.read(Shared, device => match query {
    :info => :info(device.display.rows.size, device.display.columns, device.power)
    :pins => :pins(device.display.pins())
    :status => :status(device.status())
  })
}

fn Device.status(self) -> Status {
  Status {
    moving_pins: @display.movable_count(),
    revisions: @display.page.lines.map(line => line.revision),
  }
}
