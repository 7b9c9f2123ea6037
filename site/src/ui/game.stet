// The search that's under way.
import ../river/river as rivers { Choice }

pub var choice = Choice {}
pub live river = rivers.generate(@choice)
