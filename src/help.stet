// The rules and commands, as the opening screen and `help` give them.

const rules = """
  Hand statement cards to the puppets, a card each turn. All that an honest
  puppet says is true, and all that a liar says is false. A nose is decided
  when every consistent assignment of honest and lying agrees about it.

  You get a point for each of your puppets that must be honest, and for each
  of your rival's that must be lying. Undecided puppets score for nobody.

  A puppet can hold several cards, but a contradiction is refused. Left and
  right are as you see them. The ends of the row don't meet, so Ada can't
  take a card that speaks of her left, nor Fay one that speaks of her right.

  An act ends when the noses are all decided or the cards run out. Then you
  change sides and replay the deal.
  """

const command_list = """
    2 Cy     give your card 2 to Cy ("2 c" will do)
    burn 2   throw away card 2, if no puppet can take it
    oops     undo the latest move, unless it led to a point (once each per act)
    try      rehearse moves for both sides in turn, as in "try 3 Cy, 2 Bo"
    hint     show the best move, and best play to the end of the act
    why Cy   explain Cy's nose, or why it's undecided
    ways     list the consistent assignments
    stage    show the stage again
    help     show the rules and commands
    quit     leave the theater
  """

pub fn lines() -> List<Text> {
  "\n{rules}\n\n{command_list}".lines().map(line => Text(line))
}
