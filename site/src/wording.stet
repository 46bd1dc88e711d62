// The words for a refusal, and for the question that Lay eggs may ask.
import ./beetle { Beetle, name_of }
import ./game { Refusal }
import ./guineas { in_words }

pub table reason(refusal: Refusal) -> Text {
  :gone                  => "That beetle is no longer here."
  :same_beetle           => "It takes two beetles to breed."
  :nursery_busy          => "Feed the larvae that you have first."
  :no_larvae             => "Those larvae have already been fed."
  :cabinet_full          => "There isn't room in the cabinet. Release a beetle first."
  :wrong_colors          => "The collector hands it back. It has to be right under both lights."
  :letter_closed         => "That letter is no longer open. Read the new one first."
  :already_paid          => "You already have the loupe for those larvae."
  :too_dear(price, held) => "You can't afford that. It costs {in_words(price)}, and you have {held}."
  :at_risk(more)         => "No eggs were laid, since {names(more)} would now fly off. {merits(more)}"
  :meal_past             => "That meal has been taken back already, or new eggs have been laid."
  :adult_delivered(id)   => "The meal can't be taken back, since {name_of(id)} has gone to a collector."
  :adult_released(id)    => "The meal can't be taken back, since {name_of(id)} has flown off."
  :game_erased           => "That game has been erased. This is a new one."
}

pub fn names(beetles: [Beetle]) -> Text {
  var others = beetles.map(beetle => beetle.name())
  last = others.pop() else panic("a question is about some beetle")
  if others.is_empty() { last } else { "{others.join(", ")} and {last}" }
}

pub fn merits(at_risk: [Beetle]) -> Text {
  at_risk
    .map(beetle => match beetle.origin {
      :gift => "{beetle.name()} is a collector's gift."
      else => "{beetle.name()} meets an open request."
    })
    .join(" ")
}
