// How a save from before the desk becomes a Game.
part of game

fn Game.carried_over(earlier: EarlierGame) -> Game {
  claim result.cabinet == earlier.cabinet and result.young == earlier.young
  claim result.larvae == earlier.larvae and beetles_in(result.album) == earlier.delivered
  claim every at, entry in result.album { entry.number == at }
  claim result.spent == 0 and not result.has_loupe

  count = earlier.delivered.size
  Game {
    cabinet: earlier.cabinet,
    young: earlier.young,
    larvae: earlier.larvae,
    album: List.filled_by(count, number => Delivery { number, beetle: earlier.delivered[number] }),
    desk: [count, count + 1, count + 2],
    broods: earlier.broods,
    next_id: earlier.next_id,
    old_letter_count: earlier.old_letter_count(),
  }
}
