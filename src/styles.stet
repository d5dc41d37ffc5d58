// The styles of good and bad news, wherever it's given.
import extra/tui { Style }

pub const granted = Style { color: :green }
pub const refused = Style { color: :red }
