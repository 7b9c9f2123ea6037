// The search that's under way.
import ../river/point { Point }
import ../river/river as rivers { Choice }
import ../search/logbook as logbooks { Logbook }
import ../search/mystery as mysteries { Mystery }
import ./words

pub var choice = Choice {}
pub live river = rivers.generate(@choice)
pub live mystery = Mystery(@river)
pub var logbook = Logbook()
pub live is_finished = @logbook.has_finished(@river)
pub var message: Text = words.welcome

pub fn mark(place: Point) {
  outcome = @logbook.judge(@river, place)
  @logbook.record(outcome)
  @message = words.about_mark(@river, @mystery, @logbook, outcome)
}
