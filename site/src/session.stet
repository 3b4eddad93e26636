// The game that's on show, as it's replayed from the player's counts.
import ./address
import ./rules/gossip
import ./rules/scoring { Report }
import ./saving

pub live game = saving.career.replay(address.number)
pub live rumors = gossip.heard(@game.town.character, @game.days.size)

pub fn file_report(report: Report) { saving.save(address.number, :report(report)) }
