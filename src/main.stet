// A simulated multiline braille display, which callers drive with binary frames over TCP.
import cli
import net
import shared_state
import tasks
import server/listener
import ./device { Pace, Power, Shared, TickLength }
import ./geometry { ColumnCount, RowCount }
import ./cell
import ./journal
import ./page
import ./talk

// Simulates a multiline braille display.
data Options is cli.Cli {
  port: net.Port,             // where to listen, on this machine
  rows: RowCount = 9,         // how many rows the display has
  columns: ColumnCount = 40,  // how many cells each row has
  power: Power = 8,           // how many pins can move in one tick
  tick: TickLength = 10ms,    // how long a tick takes
  manual: Bool,               // tick only when a caller asks, so that tests repeat exactly
  pan_keys: Bool,             // pan back on a chord of key 9 alone, and forward on key 10 alone
}

// The device only changes by a request or on the timer, and its pins only move in a tick.
claim never uses shared_state.change except [device.carry_out, device.tick_once]
claim never uses device.carry_out except [talk.respond]
claim never uses device.tick_once except [device.run_timer]
claim never uses cell.Cell.drive except [device.Device.tick]
claim never uses page.Page.write except [device.Device.apply]
claim never uses journal.Journal.record except [device.Device.apply]

// The exit code is 2 for a bad option, and 1 for any other failure.
fn main() {
  options = cli.read<Options>("braille")
  pace: Pace = if options.manual { :manual } else { :timed(options.tick) }
  with Shared = device.new(options.rows, options.columns, options.power, pace, options.pan_keys) {
    has_listened = listener.serve(
      "127.0.0.1",
      options.port,
      talk.options,
      port => Console.line("listening on 127.0.0.1:{port}"),
      connection => talk.handle_connection(edit connection),
      (_, _) => {},  // The protocol has no message for the end of a connection.
      background: device.run_timer,
    )
    if not has_listened { tasks.quit(1) }
  }
}
