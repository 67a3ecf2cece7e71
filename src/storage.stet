// Keeps a network in a JSON file.
import io
import json { Json, RawJson }
import ./network { Network }

// Fails if the file exists, since replacing it would forget what has been ordered.
pub fn create(path: Path) { io.save_new(path, encode(Network.new())) }

pub fn load(path: Path) -> Network { decode(io.read(path)) }

// Saves all of the change, or none of it. Runs that share a file take turns.
pub fn update<R: Owned, E>(path: Path, change: readonly fn(edit Network) -> R fails E) -> R {
  claim if succeeds { io.update returned _ }
  claim before io.update(updated, _, _, _) { updated == path }

  var answer: R? = none
  io.update(path, contents => {
    // These tie the calls that a run's claims name to the bytes that are read and saved.
    claim if succeeds { last encode returned encoded and result == encoded }
    claim before decode(source) { contents is some(had) and source == had }

    var network = decode(contents else fail io.error(path, :missing))
    answer = change(edit network)
    encode(network)
  })

  answer else panic("an update that succeeds has called its closure")
}

fn encode(network: Network) -> List<u8> { concat([json.encode(network), "\n"]) }

// Every save has written all of these fields, so a file that lacks one is damaged. Reading it as a
// Network alone would put a default in that field's place, such as no pairs at all.
data RequiredFields is Json {
  thresholds: RequiredThresholds,
  dates: RawJson,
  pairs: RawJson,
  // These came later, and together. An old file has neither, and a newer one needs both.
  set_aside: RawJson?,
  replaced: RawJson?,
}

data LaterFields is Json { set_aside: RawJson, replaced: RawJson }
data RequiredThresholds { min_quality: RawJson, tolerance: RawJson, min_chance: RawJson }

fn decode(contents: [u8]) -> Network {
  fields = json.decode<RequiredFields>(contents)
  if fields.set_aside is not none or fields.replaced is not none {
    _ = json.decode<LaterFields>(contents)
  }

  json.decode_saved<Network>(contents)
}

// The next run starts from the network that this one saved. That it's never refused is only tested.
pub proof fn reads_back(network: Network) {
  claim if decode(encode(network)) returns loaded { loaded == network }
}
