// The page's state. The views read it, and change it only by playing a move.
import ./drill/progress { Move, Progress }

pub var current = Progress()

pub fn play(move: Move) { @current.play(move) }
