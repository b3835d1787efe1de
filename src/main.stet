// press --listen HOST:PORT [--keys N] [--bend N] [--wear PERCENT] [--seed N] [--delay SHEETS]
//       [--inks NAME,NAME…]
//
// A simulated offset press, which clients work over TCP. README.md describes the protocol.

import cli
import net
import shared_state
import tasks
import server/listener
import ./blade { Bend, Blade, KeyCount }
import ./inks { Inks }
import ./press { Press }
import ./rollers { Rollers, Wear }
import ./sampler { Delay }
import ./talk { Shared }

data Options is cli.Cli {
  listen: net.Address,  // where clients connect
  keys: KeyCount = 24,  // how many ink keys there are, each with its own strip of the sheet
  bend: Bend = 200,     // how far neighboring keys may differ, where 1000 is fully open
  wear: Wear = 10,      // how far, in percent, a key may feed more or less ink than it should
  seed: Int = 1,        // picks how each key is worn
  delay: Delay = 30,    // how many more sheets are printed while a sample is being measured
  inks: Text?,          // one to six names, with commas between, each for a row of keys
}

// The exit code is 2 for a bad option, and 1 for any other failure.
fn main() {
  options = cli.read<Options>("press")
  inks = read_inks(options.inks)
  blades = List.filled(inks.count(), Blade(options.keys, options.bend))

  // Each ink is worn by the next seed. After the largest comes the smallest.
  rollers =
    List.filled_by(inks.count(), ink => Rollers(options.keys, options.wear, options.seed +% ink))
  with Shared = shared_state.new(Press(blades, rollers, options.delay)) {
    has_listened = listener.serve(
      options.listen.host,
      options.listen.port,
      talk.options(inks),
      port => Console.line("listening on {options.listen.line_with_port(port)}"),
      connection => talk.handle_connection(edit connection, inks),
      talk.send_goodbye,
    )
    if not has_listened { tasks.quit(1) }
  }
}

fn read_inks(option: Text?) -> Inks {
  list = option else return Inks.unnamed()
  Inks.parse(list) else fail cli.invalid("press", "--inks needs one to six different names")
}
