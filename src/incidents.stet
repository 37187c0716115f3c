// The server that lists the robots' unexpected stops.
import error
import json { Json }
import unicode
import web

pub data Incident is Json { id: Text, robot: Text, stopped_at: Moment }

// An entry that can't be read, or that shares its id. Places in the list count from 1.
pub data BadEntry { id: Text?, place: Int, problem: LogLine }

pub data Listing { incidents: List<Incident>, bad_entries: List<BadEntry> }

// Each entry is decoded by itself, so that a bad one fails alone.
data Answer is Json { incidents: List<json.RawJson> }

data Named is Json { id: Text }

// Ids that have the same key count as one. A clip is named by its id, and many laptops' disks
// ignore letter case and how accents are coded.
pub fn id_key(id: Str) -> Text { unicode.fold_full(unicode.nfd(id)) }

pub fn fetch(api: web.Client) -> Listing {
  entries = api.get_json<Answer>("/incidents").incidents
  ids = entries.map(entry => json.try_decode<Named>(entry.text())?.id)

  var counts = Map<Text, Int>()
  for id in ids {
    if id is some(text) { counts.increment(id_key(text)) }
  }

  var listing = Listing { incidents: [], bad_entries: [] }
  for index, entry in entries {
    (id, place) = (ids[index], index + 1)
    incident = entry.decode<Incident>() catch e {
      listing.bad_entries.push(BadEntry { id, place, problem: "can't read the entry: {e}" })
      continue
    }

    if counts.get(id_key(incident.id)) == 1 {
      listing.incidents.push(incident)
    } else {
      listing.bad_entries.push(BadEntry { id, place, problem: "the id is listed more than once" })
    }
  }

  listing
}

// With no ids, this selects every entry.
pub fn Listing.select(self, ids: [Text]) -> Listing {
  if ids.is_empty() { return self }

  for id in ids {
    if not @incidents.any(incident => incident.id == id)
        and not @bad_entries.any(bad => bad.id == id) {
      fail error.other("there's no incident {id}")
    }
  }

  Listing {
    incidents: @incidents.filter(incident => ids.has(incident.id)),
    bad_entries: @bad_entries.filter(bad => bad.id is some(id) and ids.has(id)),
  }
}
