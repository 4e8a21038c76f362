// The new tracker. All that the move creates there has an external id, which says what it's a copy
// of. So the tracker itself is the record of how far the move has come.
import json { Json }
import web
import ./api
import ./numbers { Number }

pub type Target { client: web.Client }

pub fn Target.from_env() -> Target {
  Target { client: api.patient(web.from_env(url: "TARGET_URL", bearer: "TARGET_TOKEN")) }
}

pub data NewTicket is Json {
  external_id: Text,
  title: Text,
  body: Text,
  status: Text,
  author: Text,
}

pub data Listed is Json { number: Number, external_id: Text? }

pub fn Target.tickets(self) -> List<Listed> { api.list<Listed>(@client, "/tickets") }

pub fn Target.create(self, ticket: NewTicket) -> Number {
  @client.post_json<Listed>("/tickets", json.encode(ticket)).number
}
