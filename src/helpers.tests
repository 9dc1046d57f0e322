// Helpers that the tests of several modules share.
import ./measures { Minute }
import ./pumps { Pumps }

pub fn wait_until(edit pumps: Pumps, minute: Minute) {
  while pumps.now < minute { pumps.pass_minute() }
}
