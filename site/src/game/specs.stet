// What the moves' claims mean. These say it apart from the moves' own code, so that one slip can't
// change both.
part of game

spec fn is_prized(beetle: Beetle, letters: [OpenLetter]) -> Bool {
  letters.any(letter => shows_both_colors(beetle, letter.request)) or beetle.origin == :gift
}

spec fn is_brood_of(larvae: Larvae?, mother: Beetle?, father: Beetle?, seed: Int) -> Bool {
  (some(brood), some(her), some(him)) = (larvae, mother, father) else return false
  brood.records == heredity.brood(her.record, him.record, seed)
    and (brood.mother, brood.father) == (her.id, him.id)
}

spec fn came_true(
  forecast: Forecast,
  adult: Beetle,
  in_hand: Request,
  letters: [OpenLetter],
) -> Bool {
  forecast.first == sight.color(adult.shell(), in_hand.first.light)
    and forecast.second == sight.color(adult.shell(), in_hand.second.light)
    and forecast.is_winner() == letters.any(letter => shows_both_colors(adult, letter.request))
    and forecast.meets
      == letters.filter(letter => shows_both_colors(adult, letter.request)).map(met => met.number)
}

spec fn shows_both_colors(beetle: Beetle, request: Request) -> Bool {
  shell = beetle.record.grow(beetle.diet)
  sight.color(shell, request.first.light).hue() == request.first.hue
    and sight.color(shell, request.second.light).hue() == request.second.hue
}
