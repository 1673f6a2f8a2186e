# Pilot callout dispatcher

Offers arriving ships to harbor pilots in turn, with many offers open at once. It never double-books
a pilot or a ship, or cuts into a pilot's rest. Offers and replies go through a paging service, which
[PAGER.md](PAGER.md) describes.

## Running it

`stet build` builds tmp/main. This runs it against a fake paging service whose pilots always accept:

```sh
python3 test/fake_pager.py 8700 & sleep 1
export PAGER_URL=http://127.0.0.1:8700 PAGER_TOKEN=placeholder
echo '[{"name": "ann", "classes": ["cargo", "tanker"]}, {"name": "bob", "classes": ["cargo"]}]' > tmp/roster.json
echo '{"id": "v1", "ship": "Aurora", "class": "tanker", "start": "2099-03-01T10:00:00Z", "end": "2099-03-01T12:00:00Z"}' |
  tmp/main tmp/roster.json tmp/bookings.jsonl --rest 10h --offer-time 5m
kill $!
```

- **The roster** lists the pilots in turn order, with the classes of ship that each is qualified for.
- **The bookings file** is made if it's missing. Give every run the same one.
- **`--rest`** is the least time between two of a pilot's jobs, and is required.
- **`--offer-time`** is how long a pilot has to reply, 5 minutes by default.
- **Arrivals** come on standard input, a line each. `id` names one visit of a ship.

A pilot who takes a job goes to the back of the rota. One who declines, doesn't reply or is passed
over keeps their place. Each pilot is asked about a job once. When nobody is left, the ship is
reported as unfilled, and sending its line again starts a new search.

It runs until its input has ended and its searches are over, or until SIGINT, SIGTERM or SIGHUP. A
signal withdraws the open offers, and reports every ship that it has read and not filled.

## Output

Each event is a line of JSON on standard output. Those in bold need a person.

| `event` | Meaning |
|-|-|
| `offered` | The job is being offered to `pilot`. |
| `declined`, `expired`, `unreachable` | That offer is over, and the job goes to the next pilot. |
| `booked` | The pilot accepted, and the booking is saved. |
| `confirmed` | The paging service has the page that tells the pilot so. |
| `withdrawn` | The offer was taken back, because its search ended. |
| **`unfilled`** | The ship has no pilot. `reason` is `nobody_qualified`, `nobody_free`, `nobody_accepted`, `too_late`, `not_saved` or `shutdown`. |
| **`confirmation_failed`**, **`withdrawal_failed`** | The pilot may not have been told. A booking still stands. |
| `repeated` | The arrival is already booked or being searched for, and was ignored. |
| **`clashed`** | The arrival was rejected, as `known` has its id, or its ship at an overlapping time. |
| **`invalid`** | That `line` of the input isn't an arrival. |

It exits with 0 if nothing needed a person, 1 if something did, 2 if it couldn't start, and 3 if it
stopped because its input, its output or the bookings file failed.

## What's proved, and what's tested

Proved:
- In the schedule, no pilot has overlapping jobs, and each booking leaves the rest period that it was
  made under before and after the pilot's other jobs.
- In the schedule, no visit is booked twice, and no ship has two pilots at the same time.
- The searches only announce a booking that the schedule took, with the run's rest period. A reply to
  an offer that has closed changes nothing.
- A new booking's confirmation is only queued for the paging service after its save has been synced.
- Shutting the searches down gives a `withdrawn` event for every open offer, and an `unfilled` event
  for every ship that was still being searched for. Printing and paging those is only tested.
- Sending a pilot to the back of the rota loses nobody.

Checked at run time: that the schedule takes the booking when an open offer is accepted. If a bug
broke that, the program would stop before it booked anyone.

Only tested: who gets each offer, that a free pilot isn't refused, expiry, retries, signals, and
reading the input and the bookings back. The whole command runs against a fake paging service through
outages, lost replies, crashes and power cuts. The built program runs with 300 pilots, 100,000 past
bookings and 10,000 ships waiting.
