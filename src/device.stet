// The one device that all connections share, and what each request does to it. A change runs on a
// draft, so one that's refused leaves the device as it was.
import shared_state { SharedState }
import ./geometry { RowCount }
import ./page { Page }
import ./protocol { Reply, Request }
import ./refusal { Refusal }

pub shared port Shared = SharedState<Device>

pub type Device { page: Page }

pub fn new(rows: RowCount) -> SharedState<Device> { shared_state.new(Device { page: Page(rows) }) }

pub fn carry_out(request: Request) -> Reply fails Refusal {
  match request {
    :write(row, line) => shared_state.change(Shared, (device, _) => device.page.write(row, line))
  }

  :done
}
