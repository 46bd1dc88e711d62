// How a save from edition 1 or 2 becomes a Game.
part of game

fn Game.carried_over(deskless: DesklessGame) -> Game {
  claim result.cabinet == deskless.cabinet and result.young == deskless.young
  claim result.larvae == deskless.larvae and beetles_in(result.album) == deskless.delivered
  claim every at, entry in result.album { entry.number == at }
  claim result.spent == 0 and not result.has_loupe

  count = deskless.delivered.size
  Game {
    cabinet: deskless.cabinet,
    young: deskless.young,
    larvae: deskless.larvae,
    album: List.filled_by(count, number => Delivery { number, beetle: deskless.delivered[number] }),
    desk: [count, count + 1, count + 2],
    broods: deskless.broods,
    next_id: deskless.next_id,
    old_letter_count: deskless.old_letter_count(),
  }
}
