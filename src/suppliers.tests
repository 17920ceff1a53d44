// Fake suppliers, which the commands of the sample plans reach through a fake shell.
import tasks

// A command that `acts_and_fails` or `acts_and_hangs` does its work first. One that `lies` does
// nothing, and exits with 0. If a booking `lags`, it's made but stays unlisted. One that
// `dawdles` works as usual, but is slow to exit.
pub type Trouble = refuses | lies | hangs | acts_and_fails | acts_and_hangs | lags | dawdles

pub port Suppliers {
  perform(line: Str) -> (u8, Trouble?)
}

pub shared type FakeSuppliers {
  pub booked: List<Text> = [],
  pub unlisted: List<Text> = [],  // Bookings that the supplier is slow to show to a check.
  pub history: List<Text> = [],   // Each run and undo that took effect.
  pub asked: List<Text> = [],     // Each command, whether or not it did.
  pub troubles: Map<Text, Trouble> = Map(),
}

pub FakeSuppliers is Suppliers {
  fn perform(edit self, line: Str) -> (u8, Trouble?) {
    @asked.push(line)
    trouble: Trouble? = @troubles.get(line)
    if trouble is some(:refuses | :lies | :hangs) { return (0, trouble) }
    (verb, some(booking)) = line.cut(' ') else panic("not a sample command")
    if verb == "check" {
      return (if @booked.has(booking) and not @unlisted.has(booking) { 0 } else { 3 }, trouble)
    }

    if verb == "run" {
      expect not @history.has(line)  // Nothing is booked twice.
      @booked.push(booking)
      if trouble == :lags { @unlisted.push(booking) }
    } else {
      // Nothing is undone once the freight has left, nor twice, nor out of order.
      id = booking.cut('/').0
      expect not @booked.has("{id}/freight")
      expect @booked.last_where(other => other.starts_with("{id}/")) == booking
      @booked.retain(other => other != booking)
    }

    @history.push(line)
    (0, trouble)
  }
}

// Stands in for `/bin/sh -c SCRIPT NAME LINE`, and for the log's writer, which has only a script.
pub fn fake_shell() -> u8 {
  if Env.args().size == 2 { return 0 }
  [_, _, _, line] = Env.args() else panic("expected a script and a line for it to run")
  (code, trouble) = Suppliers.perform(line)
  if trouble is some(:hangs | :acts_and_hangs) { _ = tasks.sleep(24h) }
  if trouble == :dawdles { _ = tasks.sleep(30s) }
  if trouble is some(:refuses | :acts_and_fails) { 1 } else { code }
}
