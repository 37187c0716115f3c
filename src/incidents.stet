// The server that lists the robots' unexpected stops.
import error
import json { Json }
import unicode
import web

pub data Incident { id: Text, robot: Text, stopped_at: Moment }

data Listing is Json { incidents: List<Incident> }

// Ids that have the same key count as one. A clip is named by its id, and many laptops' disks
// ignore letter case and how accents are coded.
pub fn id_key(id: Str) -> Text { unicode.fold_full(unicode.nfd(id)) }

pub fn fetch(api: web.Client) -> List<Incident> {
  listed = api.get_json<Listing>("/incidents").incidents
  var ids = Set<Text>()
  for incident in listed {
    if not ids.add(id_key(incident.id)) { fail error.other("the id {incident.id} is listed twice") }
  }

  listed
}

// With no ids, this selects every incident.
pub fn select(listed: [Incident], ids: [Text]) -> List<Incident> {
  for id in ids {
    if not listed.any(incident => incident.id == id) {
      fail error.other("there's no incident {id}")
    }
  }

  listed.filter(incident => ids.is_empty() or ids.has(incident.id))
}
