// Decides which of a site's tracks are weak layers.
import ./pits { Pit, is_weak_in }
import ./site { Site, layer_in, layers_on }
import ./tracking { Sighting, Track }

// A layer that was weak in any pit counts as weak all season.
pub spec fn was_ever_weak(track: Track, dug: [Pit]) -> Bool {
  any at, pit in dug {
    layer_in(track, dug, at) is some(layer) and is_weak_in(pit, layer)
  }
}

pub fn is_weak(site: Site, track: Track) -> Bool {
  claim result == was_ever_weak(track, site.pits)

  for at, sighting in track.sightings {
    if sighting is :located(position, _) and site.pits[at].is_weak(position) { return true }
  }

  false
}

pub proof fn a_named_layer_is_weak(site: Site, index: Size) {
  require index < site.tracks.size

  claim if site.tracks[index].latest.name is not none {
    was_ever_weak(site.tracks[index], site.pits)
  }

  each_layer_was_located(site.tracks[index].sightings, site.pits)
}

proof fn each_layer_was_located(sightings: [Sighting], dug: [Pit]) {
  require sightings.size == dug.size

  claim every layer in layers_on(sightings, dug) {
    any at, pit in dug {
      sightings[at] is :located(position, _) and pit.layers.get(position) == layer
    }
  }
}
