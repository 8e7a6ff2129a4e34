// The state of the game.
import ./rules/night { Night }
import ./rules/orchard { orchards }

pub var night = Night(orchards[0])
