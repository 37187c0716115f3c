// The server that lists the robots' unexpected stops.
import error
import json { Json }
import web

pub data Incident { id: Text, robot: Text, stopped_at: Moment }

data Listing is Json { incidents: List<Incident> }

pub fn fetch(api: web.Client) -> List<Incident> {
  listed = api.get_json<Listing>("/incidents").incidents

  // A clip is named by its id, and many laptops' disks ignore letter case.
  var ids = Set<Text>()
  for incident in listed {
    if not ids.add(incident.id.lower_ascii()) {
      fail error.other("the id {incident.id} is listed twice")
    }
  }

  listed
}
