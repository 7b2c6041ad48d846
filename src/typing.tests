// How tests type lines into a session, and pick out the parts of its replies.
import ./reader { names }
import ./rival { Level }
import ./session { Session }

// Someone at the keyboard, who has read all that the session has printed so far.
pub data Typist { session: Session }

pub fn Typist.new(seed: Int, computer: Level?) -> Typist {
  var session = Session.new(seed, computer)
  _ = session.take_output()
  Typist { session }
}

pub fn Typist.reply_to(edit self, line: Str) -> List<Text> {
  @session.respond(line)
  @session.take_output()
}

// Types these lines, and ignores the replies.
pub fn Typist.after(take self, lines: [Text]) -> Typist {
  for line in lines { _ = @reply_to(line) }
  self
}

// Each card for each puppet, and each burn, whether or not the referee would allow it.
pub fn all_moves() -> List<Text> {
  [1, 2, 3, 4].flat_map(number => names.map(name => "{number} {name}") + ["burn {number}"])
}

pub fn all_whys() -> List<Text> { names.map(name => "why {name}") }

// What comes between the last score and the result.
pub fn review_in(reply: [Text]) -> List<Text> {
  score = reply.find_where(line => line.starts_with("This act:")) else panic("no score")
  copy reply[score + 1..reply.size - 2]
}

// The lines that aren't blank or part of an argument or a list.
pub fn headlines(reply: [Text]) -> List<Text> {
  reply.filter(line => not line.is_empty() and not line.starts_with(" "))
}
