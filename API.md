# The trackers' API
Paths are relative to `SOURCE_URL` or `TARGET_URL`. Each request has its tracker's token as
`Authorization: Bearer …`. Bodies are JSON, and unknown fields are ignored. A `number` is a whole
number from 1 up. A comment's only has to be unique within its ticket. A field marked `?` may be
null or missing.

A list comes in pages, as `{"items": […], "next": "CURSOR"}`. The next page is asked for with
`?cursor=CURSOR`, and the last has no `next`. Paging mustn't skip an item.

## The old tracker
| Request | Reply |
|-|-|
| `GET /tickets` | A list of `{number, title, body?, status, author, parent?}` |
| `GET /tickets/N/comments` | A list of `{number, author, body}`, oldest first |

## The new tracker
| Request | Reply |
|-|-|
| `GET /tickets` | A list of `{number, external_id?}`, closed tickets included |
| `POST /tickets` with `{external_id, title, body, status, author}` | `{number, external_id}` |
| `GET /tickets/N` | `{title, body?, parent?}` |
| `PATCH /tickets/N` with some of `{title, body, parent}` | Any 2xx |
| `GET /tickets/N/comments` | A list of `{number, external_id?, body}` |
| `POST /tickets/N/comments` with `{external_id, author, body}` | `{number, external_id}` |

- The tracker stores `external_id` and gives it back. It needn't keep those unique. They look like
  `acme:12` for a ticket, and `acme:12/3` for a comment.
- After a lost reply, a list is asked for with `?external_id=ID`. A tracker that ignores this still
  works, only more slowly.
- A list shows everything that the tracker has created.
- The tracker never reuses a ticket's number, even after that ticket is removed.
- A 4xx other than 408 means that nothing was done. A 429 is retried, no sooner than any
  `Retry-After` says.
- After a 5xx or no reply, the request has taken effect within `settle_seconds`, or never will.
