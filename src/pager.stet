// The client of the paging service, which PAGER.md describes. Each call here is a single attempt.
import json { Json }
import time
import web
import ./dispatch { Reply }
import ./events { Offer }
import ./jobs { Job }
import ./printer

pub type Status = open | confirmed | withdrawn | released

// A message to a pilot about an offer.
pub data Page { status: Status, offer: Offer }

// Without a confirmation the pilot won't come, and without a release they'll come for nothing.
pub fn Page.is_urgent(self) -> Bool { @status is :confirmed | :released }

pub type Delivery =
  | taken
  | refused       // The pilot can't be paged.
  | overruled     // The offer already has another status that's final.
  | failed(Text)  // The service may or may not have the page, so it can be tried again.

pub type Pager { api: web.Client, offer_time: Duration }

data PageBody is Json { status: Status, pilot: Text, job: Job, reply_within_seconds: time.Seconds? }
data RepliesQuery is Json { offers: List<Text> }
data RepliesBody is Json { replies: List<json.RawJson> }

pub fn Pager.from_env(offer_time: Duration) -> Pager {
  api = web.from_env(url: "PAGER_URL", bearer: "PAGER_TOKEN")
  Pager { api: web.Client { ..api, timeout: 10s }, offer_time }
}

pub fn Pager.send(self, page: Page) -> Delivery {
  body = json.encode(PageBody {
    status: page.status,
    pilot: page.offer.pilot,
    job: page.offer.job,
    reply_within_seconds: if page.status is :open { @offer_time } else { none },
  })

  sent = @api.send("/offers/{page.offer.offer}", web.Request { method: "PUT", body: :json(body) })
  match sent.status() {
    some(200..=299) => :taken
    some(409) => :overruled
    some(422) => :refused
    else => :failed(sent.describe())
  }
}

// Fails if the response has no list of replies. An entry that can't be understood is only logged,
// so that one pilot's odd reply doesn't hold up the others'.
pub fn Pager.replies_to(self, offers: [Text]) -> List<Reply> {
  var response = @api.request("/replies", web.Request {
    method: "POST",
    headers: [("accept", "application/json")],
    body: :json(json.encode(RepliesQuery { offers })),
    effect: :reads,
    decompress: true,
    allow_close_delimited: true,
  })

  // One entry's stray byte would otherwise spoil the whole list.
  response.body = response.lossy_text().into_bytes()
  response.parse_json<RepliesBody>().replies.filter_map(read_reply)
}

fn read_reply(entry: json.RawJson) -> Reply? {
  entry.decode<Reply>() catch e {
    printer.log("callout: can't understand the reply {entry.text().first_bytes(200)}: {e}")
    return none
  }
}
