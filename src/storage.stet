// Keeps a network in a JSON file.
import io
import json
import ./network { Network }

// Fails if the file exists, since replacing it would forget what has been ordered.
pub fn create(path: Path) { io.save_new(path, encode(Network.new())) }

pub fn load(path: Path) -> Network { json.decode_saved<Network>(io.read(path)) }

// Saves all of the change, or none of it. Runs that share a file take turns.
pub fn update<R: Owned, E>(path: Path, change: readonly fn(edit Network) -> R fails E) -> R {
  claim if succeeds { io.update returned _ }

  var answer: R? = none
  io.update(path, contents => {
    var network = json.decode_saved<Network>(contents else fail io.error(path, :missing))
    answer = change(edit network)
    encode(network)
  })

  answer else panic("an update that succeeds has called its closure")
}

fn encode(network: Network) -> List<u8> { concat([json.encode(network), "\n"]) }
