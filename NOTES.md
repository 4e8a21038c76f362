# Notes

## Rules that must always hold
README.md's limits include the cases in which the program is known to break one.

1. Each old ticket becomes exactly one new ticket, and each comment is copied once and in order,
   even if a reply is lost, a request is rate limited, or the command is killed and run again.
2. No comment is left out in silence: a run that finishes names each one that has no copy, or its
   removed ticket.
3. A mention, a link or a name is rewritten only once, from the old text, and only to that ticket's
   copy or that person's entry.
4. A mention with no known target is marked as an old number. Each mention that stays marked is
   listed, or its text is reported. With its setting on, so is each old address or untranslated name
   that the command leaves in a copy.
5. Quoted code is left as it was written. So is all other text, but for mentions, and for ticket
   links and names while their settings are on. A bare link loses no more than a tail that has
   nothing but ASCII letters, digits and `#?=&%+_-.:`, and no `..` or `--`.
6. Nobody's status or name is guessed: each comes from the team's table.
7. The old tracker is never changed, and a run that's refused doesn't change the new one either.
8. A rerun from the same folder never brings back or overwrites what people removed or edited after
   a finished move.
9. A comment that's refused with 400, 413 or 422 never keeps another ticket from being finished.
10. A steady rate limit, of at least one request in 10 seconds, never keeps a move from finishing.

## Other rules

### Mentions and quoted code
- Texts are read as CommonMark, but for the departures here.
- A mention is `#` and a number with no leading zero, with no ASCII letter or digit on either side.
  `repo#12`, `&#12;`, `\#12`, `href="#12"` (even outside a tag) and a `#` in a web address or a
  link's destination aren't. An underscore between it and a letter doesn't separate them, so `a_#12`
  isn't one either. An accent doesn't hide one, so `é#2` has a mention.
- A web address has `://` in it, starts with `www.` or is in angle brackets, as `<mailto:ann>` is.
  A link's title can have a mention, and so can the label of a definition such as `[#12]: /page`.
  `[^1]: #12` is a footnote, with a mention.
- In an HTML tag, only a quoted `alt` or `title` can have a mention.
- Quoted code is a code span, a fenced or indented block, or a closed `<code>` or `<pre>`. What's
  said here of `<code>` goes for `<script>`, `<style>`, `<kbd>`, `<samp>` and `<tt>` too. A mention
  in a `>` quotation or an HTML comment is rewritten.
- A byte-order mark at the start of a text is kept, and hides nothing.
- In a table, backticks pair only within a row, and a link or a tag can't run past one either. A
  table is a header row, a row such as `|-|-|` and the lines after them, up to a blank line or
  another block. The first two needn't have as many columns, but a header with no `|` only counts
  above a single column.
- Backticks and fences quote code inside other HTML too, such as `<details>`, even where CommonMark
  wants a blank line first. A fence inside a closed `<pre>` or `<code>` ends with it, unless that
  opens in the middle of a sentence.
- A `<pre>` or `<code>` that's followed by a space, or that opens again before it's closed, may only
  be talked about, wherever it is in its line. So it isn't closed if the next closing tag is itself
  quoted, unless it's a `<pre>` that starts a block. The space doesn't count after a tag with
  attributes, or after a `<pre>` that directly follows another tag. A backtick or a tag in a link's
  title or an HTML comment only pairs with another there.

### Links and names
- `links` and `names` apply to titles, bodies and comments. `site` and `new` have to be http or
  https addresses, `site` has to end with `/`, and `new` can't be under `site`.
- An old address may be bare, in angle brackets, the destination of a link, an image or a
  definition, or a tag's quoted `href` or `src`. One inside another address doesn't count. Its
  scheme and its host may be in any capitals, but its port and its path have to be as in `site`.
- A bare address can stand wherever a mention can. It doesn't follow an ASCII letter or digit, or
  the start of another scheme, as in `git+https`. It ends at a space, a backtick, one of `<>"|`, a
  bracket that it didn't open or any punctuation outside ASCII (Unicode's category P), and leaves
  out any `.,:;!?*_~'` at its end. An address in a link's text or title, or in an `alt`, is bare. So
  the `#2` in `https://x.example/a・見#2` is a mention.
- A ticket link is `site`, `old`, a number with no leading zero, an optional `/`, and an optional
  tail that starts with `?` or `#`. A bare one whose tail has more than rule 5 allows stays as it
  is, with any mention inside it, and is listed.
- A name is `@` and the longest run of letters, digits, `.`, `-` and `_` that starts and ends with a
  letter or a digit. It can stand wherever a mention can, so `a@ann`, `a_@ann`, `\@ann` and
  `x="@ann"` have none. There's none before a `/` or a `://`.
- In a name, and before its `@`, a letter is an ASCII or an accented Latin one: U+00C0 to U+024F but
  for `×` and `÷`, U+0300 to U+036F, and U+1E00 to U+1EFF. Any other script counts as a gap, so
  `请@ann看` has the name `ann`. An entry has to match exactly, so `é` isn't `e` with a combining
  accent.

### Copying
- Tickets are created in the order of their old numbers. Until a ticket is repaired, all of its
  mentions read as old numbers, its links are as written, and with `names` all its names are marked.
- A ticket whose parent is unknown is copied without one.
- A ticket that the old tracker lists twice is copied once.
- A reference is listed once for each title, body or comment that makes it. Links and names are
  listed as the old text has them.
- A comment's 400, 413 or 422 counts as a refusal even if the reply breaks off. The comment's
  references with no known target are still listed, and a rerun sends it as the old tracker and
  move.json then give it.
- A skipped comment is named at once, so a run that stops later has named it too. The tracker's
  reason is the first 300 characters of its reply, quoted, and isn't kept for later runs.
- A comment that would be out of order among those that remain isn't sent, and each run names it as
  missing.

### Waiting and giving up
- A run only waits at its start if the last one stopped after it could have written.
- A refused repair stops the run, whatever its status.
- A creation that stays in doubt is sent at most four times in a run. Then the run stops.
- After a 429, the wait starts at half a second and doubles up to 20 seconds, unless `Retry-After`
  asks for longer. After a repair's second 429, the run pauses between reading the copy and
  repairing it, for 1 second, then 4, and then 11.
- A sixth failure of one request stops the run. A 429 isn't a failure, and a read or a creation
  counts afresh after one. A reply gets 30 seconds.
- A run stops if the new tracker starts out with two copies of one ticket, or replies to a creation
  without its external id.

### Runs that are refused
- SOURCE_URL and TARGET_URL can't be the same address, even with a trailing slash, a default port or
  a host in capitals. Titles only make two trackers look alike if they're exactly the same.
- A folder keeps its `name` once a run has tried to create anything, or has found that all of the
  tickets already have copies.
- A folder is new until it has record.json, or a ticket in numbers.csv. Its run is refused if over
  half of the copies of its tickets have a title that the command couldn't have written.
- In looking for another project, a title that the command could have written is the old one, with
  each mention marked or given its listed copy's number, each link as written or as `links` gives
  it, and each name as written, marked or as `authors` gives it. Both copies of a doubled ticket
  count.
- If all of the moved tickets are gone, as on a wiped or a different tracker, the run is refused.

### Removals
- record.json remembers what was in place whenever a run finished, with exit code 0 or 3. Each later
  run names what has been removed since, and exits with 3.
- A ticket or a comment is in place if it's listed with its external id, and a parent link if it
  leads to the parent's copy. A removed ticket's comments and its own link aren't named as well.
- A removed ticket keeps its row in numbers.csv, and mentions of it still use that number. A new
  child of it is copied without a parent, and reported.
- If a ticket's recorded copy is gone but another is listed, that one takes its place. It doesn't
  count as a moved ticket in deciding whether all of them are gone.
- With no record.json, each ticket in numbers.csv counts as having been in place, and so does its
  link to a parent that's there too. Lines that aren't two numbers are passed over.
- The references in a removed or edited text that have no known target stay in unresolved.csv.
- A copy whose original is no longer in the old tracker is neither repaired nor listed.

### Edits
- A copy that differs only in its line endings, or in the spaces at its ends, counts as unedited.
  An edited text is reported, and isn't repaired.
- An edit to a title or a body that never needed a repair isn't reported. That's one whose mentions
  are all unknown, or that was created as `@ zed` or with a link to an unknown ticket.
- A text is as the command wrote it if it's the original with some old numbers replaced, each in all
  of its places. But it's edited if a mark that a finished run saw replaced is back, or if a
  comment's marks have changed since one saw them. A text that somebody has brought up to date isn't
  reported.
- Once a setting has applied to a text, it's only as the command wrote it if it's what was last
  written, even by a run that didn't finish. If a run ended with a repair in doubt, both the text
  before it and the text after it count. Links and names that somebody brought up to date are an
  edit, which is reported once move.json gives something else. But a folder's first run takes what
  it finds up to date for the command's own.
- A line of journal.jsonl that can't be read is passed over, so its text may be reported as edited.
- `links`, `names` and entries in `authors` can be added, changed or taken out between runs. A
  comment stays as it was sent, and each link or name in it that would now read differently is
  listed.
