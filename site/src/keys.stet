// The keys for mixing. Dumping has none, since it can't be undone.
import widgets/shortcuts { Command, Keys }
import ./drill/progress { Move }
import ./paint/pigment { Can }

pub const call_key: Keys = "m"

// Black is K, as it is for printers.
pub table key_for(can: Can) -> Keys {
  :white  => "w"
  :yellow => "y"
  :red    => "r"
  :blue   => "b"
  :black  => "k"
}

pub fn commands() -> List<Command<Move>> {
  var all =
    Can.all.map(can => Command { id: Move.scoop(can), label: can.label, keys: key_for(can) })
  all.push(Command { id: :call, label: "It matches", keys: call_key })
  all
}
