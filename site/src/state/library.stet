// The contest that's on show.
import ../rules/samples

pub var contest = samples.suitors
pub live field = @contest.field()
