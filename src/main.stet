// The Puppets Who Lie: reads the players' lines, and prints the replies.
import cli
import io
import ./rival { Level }
import ./session { Session }

const fresh_seed_count = 1_000_000  // A fresh seed is short enough to type again.

// A logic duel. Give the puppets statements that force your rival's to be liars.
// The computer plays at the normal level unless you choose another.
data Options {
  seed: Int?,         // play the deal with this number
  level: Level?,      // the computer's level
  two_players: Bool,  // play against another person at this keyboard
} where not two_players or level is none, "--level is for the computer, not for --two-players"

Options is cli.Cli { seed as "--seed N", level as "--level" }

fn print_replies(edit session: Session) {
  for line in session.take_output() { Console.print(line) }
}

fn main() -> u8 {
  options = cli.read<Options>("puppets") catch e { return cli.report(e) }
  seed = options.seed else Random.below(fresh_seed_count)
  computer: Level? = if options.two_players { none } else { options.level else :normal }
  var session = Session.new(seed, computer), input = io.stdin()
  print_replies(edit session)
  while not session.is_finished() {
    line = input.read_line() catch e { return io.report(1, "puppets: {e}") }
    if line is some(typed) { session.respond(typed.utf8_lossy()) } else { session.quit() }
    print_replies(edit session)
  }

  0
}
