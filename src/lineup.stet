// Who is playing, and what the screen calls them.
import ./duel { Player }

pub type Lineup = two_people | against_computer

pub table Lineup.name_of(self, player: Player) -> Str {
  :two_people       | :one => "Player One"
  :two_people       | :two => "Player Two"
  :against_computer | :one => "you"
  :against_computer | :two => "the computer"
}

pub fn Lineup.people(self) -> List<Player> {
  if self == :two_people { [:one, :two] } else { [:one] }
}
