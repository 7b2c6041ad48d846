// Puts moves and their refusals into English, whether they're real or rehearsed.
import ./act { Act, Move, Refusal, Troupe }
import ./arguments { Deduction }
import ./commands { CardNumber }
import ./drawing
import ./explanations
import ./narration { Mood }
import ./puppets { name_of }
import ./stage { can_all_stand }

pub const act_is_over = "This act is over."

pub table VerbForm | give: Str    | burn: Str {
  present          | "gives"      | "burns"
  conditional      | "would give" | "would burn"
  past             | "gave"       | "burned"
  infinitive       | "to give"    | "to burn"
}

// Such as `gives Bo "My left neighbor lies."`
pub fn action(move: Move, form: VerbForm) -> Text {
  match move {
    :give(card, seat) => "{form.give} {name_of(seat)} \"{card.words}.\""
    :burn(card) => "{form.burn} \"{card.words}.\""
  }
}

table phrases(mood: Mood) -> (VerbForm, Str, Str) {
  :real      => (:present, "No new nose is forced.", "Now we know that")
  :rehearsed => (:conditional, "No new nose would be forced.", "Then")
}

// A move, and the argument for the noses that it forces.
pub fn announce(mover: Troupe, move: Move, argument: [Deduction], mood: Mood) -> List<Text> {
  (form, nothing_new, lead_in) = phrases(mood)
  headline = "{mover.title} {action(move, form)}"
  if argument.is_empty() { return [headline, nothing_new] }
  news = narration.clause(arguments.found_by(argument), mood)
  [headline, "{lead_in} {news}:"] + narration.narrate(argument)
}

pub fn score(act: Act) -> Text { "Red {act.points(:red)}, Blue {act.points(:blue)}" }

// A real move is refused to the person who typed it. A rehearsed one may be either side's, and its
// card may be gone from the rehearsal's hand while it's still in the real one.
pub type Attempt = real | rehearsed(side: Troupe, is_really_held: Bool)

pub fn refuse(refusal: Refusal, number: CardNumber, attempt: Attempt) -> List<Text> {
  proved require if refusal is :contradiction(culprits) { not can_all_stand(culprits) }

  match (refusal, attempt) {
    (:act_is_over, :real) => [act_is_over]
    (:act_is_over, :rehearsed(_, _)) => ["The act would be over by then."]
    (:not_in_hand, :real) => ["You've already used card {number}."]
    (:not_in_hand, :rehearsed(side, is_really_held)) => {
      verb = if is_really_held { "would already have" } else { "has already" }
      ["{side.title} {verb} used card {number}."]
    }
    (:missing_neighbor, _) => ["That card speaks of a neighbor that this puppet doesn't have."]
    (:still_playable, _) => {
      mover = if attempt is :rehearsed(side, _) { side.title } else { "you" }
      ["A puppet could still take card {number}, so {mover} can't burn it."]
    }
    (:contradiction(culprits), _) => {
      ["Refused! No assignment of noses is consistent with:"]
        + drawing.speeches(culprits)
        + ["Here's why:"]
        + narration.narrate(explanations.explain_conflict(culprits))
    }
  }
}
