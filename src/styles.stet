// The game's colors. Nothing is told by color alone.
import extra/tui { Style }

pub const plain = Style {}
pub const faint = Style { dim: true }
pub const strong = Style { bold: true }
pub const brass = Style { color: :yellow }
pub const pencil = Style { color: :cyan }
pub const alarm = Style { color: :red, bold: true }
pub const good = Style { color: :green, bold: true }
pub const damage = Style { color: :red, bold: true, reverse: true }
pub const banner = Style { bold: true, reverse: true }
pub const speech = Style { italic: true }
