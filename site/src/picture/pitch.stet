import ../rules/fan { Sweep }
import ../rules/player { Player }

// What the picture shows of whoever has one end of the market.
pub data Pitch { holder: Player, name: Text, sweep: Sweep, has_arrow: Bool }
