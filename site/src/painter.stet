// The page's state, which is saved in the browser after every move. The views read it, and change
// it only by the functions here.
import storage
import ./drill/progress { Move, Progress }

live saved = storage.slot("progress", Progress())

pub live current = @saved.value

pub fn play(move: Move) { @saved.change(it => it.play(move)) }

pub fn start_over() { @saved.set(Progress()) }
