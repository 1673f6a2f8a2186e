# The paging service

The service carries offers to pilots and keeps their replies. The dispatcher calls it at
`PAGER_URL`, with `Authorization: Bearer PAGER_TOKEN`. Both calls are safe to repeat.

**Accepting doesn't give a pilot the job.** Only a confirmation does, and pilots have to be told so.
That's what makes a late acceptance harmless.

## `PUT /offers/ID`

```json
{
  "status": "open",
  "pilot": "ann",
  "job": {"id": "v1", "ship": "Aurora", "class": "tanker",
          "start": "2027-03-01T10:00:00.000Z", "end": "2027-03-01T12:00:00.000Z"},
  "reply_within_seconds": 300
}
```

| `status` | The pilot is told |
|-|-|
| `open` | Will you take this job? Only this one has `reply_within_seconds`. |
| `confirmed` | The job is yours. |
| `withdrawn` | The job isn't yours, whatever you replied. |
| `released` | This job is off. It's sent under the ID of the offer that was booked. |

`confirmed` and `withdrawn` are final, even for an ID that the service hasn't seen: a delayed `open`
mustn't undo them. Only `released` may follow them. It may follow any status, or none, and nothing
undoes it, not even a delayed `confirmed`. A repeat of the current status pages nobody.
Once a job has been extended, its `confirmed` has the later `end`, and a repeat still pages nobody.

| Response | Meaning |
|-|-|
| 2xx | The service has stored the page, and will deliver it. |
| 409 | The offer already has another status that's final. A release never gets this. |
| 422 | This pilot can't be paged. A withdrawal is stored all the same, and gets a 2xx. |
| Anything else, or nothing in 10 s | The call failed, and is retried. |

## `POST /replies`

The dispatcher asks about its open offers every second or two, with `{"offers": ["ID", …]}`. The
response has the first reply to each of them that has one. An answer is `accepted` or `declined`.

```json
{"replies": [{"offer": "ID", "answer": "accepted"}]}
```

An entry that can't be understood is logged, and counts as no reply. The other entries still count. A
response with no readable list is a failed call.
