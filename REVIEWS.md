# Reviews

## 2027-01-07, at 0c278b1
I ran the built program against two stand-in trackers over real sockets. Below, the new tracker
numbers from 101, old tickets 1 and 2 exist, and `links` and `names` are as in README.md's example.

I tried about 80 awkward texts, 72,000 random tickets for panics, 13 statuses for each kind of
write, lost replies, late requests, kills, a 413 before the body is read, odd cursors and tracker
names, a linked folder, a cut record.json, two runs at once, 8,000 tickets with 30,000 authors, and
15,000 comments on one ticket. Nothing was doubled, out of order or unduly slow, and nothing panicked.

### Bugs, worst first
**1. The words after a link to a comment are deleted, without warning.** It happens when no space
follows the link, which is usual in Chinese and Japanese.

| Old text | Right | The copy |
|-|-|-|
| `详见https://old.example/tickets/2#note_3，升级前必须先备份数据库。另见#2。` | `详见https://new.example/t/102，升级前必须先备份数据库。另见#102。` | `详见https://new.example/t/102` |
| `See https://old.example/tickets/2#c3—never deploy this` | `See https://new.example/t/102—never deploy this` | `See https://new.example/t/102 deploy this` |
| `https://old.example/tickets/1#c1,https://old.example/tickets/2#c4` | both links | `https://new.example/t/101` |

The run exits with 0 and lists nothing. A comment loses its words too, and can't be repaired.
NOTES.md's rule for where a bare address ends allows this, but its rule 5 keeps all other text, and
no owner wants a sentence lost. Leaving such a link as written, and listing it, would also be right.

**2. A line that starts by talking about `<code>` can swap prose and quoted code.** The body is:

    <code> tags lose text, see #2

    ```
    foo</code>
    ```

    Also #2

    ```
    #2 0xdead
    ```

The two mentions in prose should become `#102`, and the code should stay. NOTES.md says that a
`<code>` followed by a space isn't closed if the next closing tag is quoted. The program did the
opposite: both mentions stayed `#2`, which is another ticket in the new tracker, and the code became
`#102 0xdead`. It exited with 0 and listed nothing. With `The ` before the first line, it's right.

**3. A tag with an attribute that's only talked about hides mentions.** The body is:

    A <script src="a.js"> tag breaks since #2. Add `</script>` to it.

By the same rule of NOTES.md, it should read `#102`, as it does with a bare `<script>`. It stayed
`#2`, unlisted, with exit code 0.

**4. A marked mention goes unlisted and unreported once the old text no longer has it.** Old 1's
body is `see #2`. The new tracker answers its repair with 422, which stops the run. To get past
that, the team changes the old body to `see the other`, and reruns. The copy still reads
`see old no. 2`, so by rule 4 it should be listed or reported. The run exited with 0, named nothing
and left unresolved.csv empty. After a finished move, such an edit likewise drops the rows of a body
or a comment that still reads `old no. 9`. README.md does advise a read-only old tracker, but it
also has a rerun take a refused comment as the old tracker then gives it.

### For the owner to decide
I saw each of these. They follow README.md or NOTES.md, but could hurt.

- **A refused comment is never tried again once a later one has a copy** (NOTES.md's open question).
  The comments were bob's, ann's and bob's, and a wrong entry for bob got a 422. After it was
  corrected, the rerun copied the third and named the first as missing, with no status or reason.
  The ticket says that each rerun tries it again. README.md's way out, a new folder, also brings
  back comments that people removed.
- **Mentions that stay `#2`, unlisted, and so point at the wrong ticket:** after any address with no
  space, as in `https://example.com/a，另见#2`; between a tag that's talked about and a later real
  one, as in `The <kbd> tag broke in #2. Press <kbd>V</kbd>.`; and in `PR#2` or `bug#2`.
- **The label of a link to another project is rewritten.** `[#2](https://github.com/other/lib/issues/2)`
  becomes `[#102](…/issues/2)`. Pasted changelogs are full of these.
- **Names.** `@annémarie` becomes `@ann.leeémarie`, and `josé@example.com` becomes
  `josé@ example.com`. In `@ann/@bob`, `@ann` stays, unlisted, and could notify somebody else.
- **A title near the tracker's limit can stop every run.** With a limit of 255, a title of 253
  characters that ends in `#2` would fit once rewritten. But it's created with `old no. 2`, which is
  refused, so no later ticket is moved.
- **An edit made just as a repair arrives is overwritten,** with exit code 0.

## 2027-01-07, at 0f99c4c
A second review, with stand-in trackers as above. I looked where the first hadn't: steady rate
limits, forms of `Retry-After`, redirects, https, URLs with a path or a query, signals, a reply that
takes over 30 seconds, broken pages, numbers up to 2^63, odd bytes in texts and refusals, a cut
journal, trackers that tidy what they store, changes between runs, and 45 more texts. A move of
40,000 tickets with links and names, and its rerun, were neither slow nor large. Nothing panicked.

### Bugs, worst first
**1. Under a strict rate limit, no repair gets through, so the move never finishes.** Old 1 reads
`see #2`, and old 2 reads `see #1`. The new tracker accepts one request a second, and answers any
other with 429 and `Retry-After: 1`.

The move should finish, since API.md has a 429 retried after its `Retry-After`, and this tracker
accepts any request that's sent then. But after each wait, the tracker got a GET, and at once a
PATCH, which it refused. After six of those, the run exited with 1:
`can't finish old ticket 1, now 101: the peer is busy`. Two reruns did the same. Both copies still
read `see old no. …`, and no comment was copied. A limit of one request in 10 seconds, with bursts
of 5 and an exact `Retry-After`, did the same. NOTES.md lets a sixth failure stop a run, but here no
rerun gets any further.

**2. If 429s have no `Retry-After`, the run gives up after about 25 seconds, and a rate-limited old
tracker can never be read.** The old tracker has 300 tickets. It accepts 5 requests a second, in
bursts of up to 5, and answers any other with a bare 429.

By NOTES.md, rate limits are waited out for up to an hour, or until one request's sixth failure, so
this should take a minute or two. The run exited with 1 at the first 429 for ticket 129's comments:

    client: not retried, because a site keeps failing and its retry budget is used up (see Retry.budget)
    tracker-move: can't list the comments on old ticket 129: the peer is busy: 429

Two reruns stopped at tickets 133 and 127, and nothing was ever copied. Limits of 1 and 2 requests a
second did the same, and so did `Retry-After: 0`. A new tracker with such a limit stopped a run too.

**3. A refused comment can be copied out of order, without warning.** Old 1 has the comments 1,
LONG, and 2, `second`. LONG gets a 422, and `second` is copied. Then comment 2 is deleted from the
old tracker, and the limit is raised. Its copy is still there, so by rule 2, and by NOTES.md's rule
on a comment that would be out of order, LONG should be reported and not sent. The rerun left 101
with `second` and then LONG, named nothing and exited with 0.

**4. A copy that the tracker has only tidied is taken for edited, and is never repaired.**

| Old body | What the new tracker does to it |
|-|-|
| `10%\r50%\r100%\nsee #2`, as in a pasted log | turns each line ending into `\n` |
| `log\r\r\nsee #2` | turns `\r\n` into `\n` |
| `see #2` and a no-break space, or two U+3000 spaces and `见 #2` | trims it, as Python's `strip` does |

NOTES.md says that a copy that differs only in its line endings, or in the spaces at its ends,
counts as unedited, so each should read `#102`. Each kept `old no. 2`, and every run exited with 3
and said `the body has changed`. README.md does speak of ASCII whitespace, so the last row may be
meant.

### For the owner to decide
I saw each of these. They follow README.md or NOTES.md, or need a tracker that misbehaves, but could
hurt.

- **A second project that's moved under the same `name` is mixed into the first.** README.md warns
  of it, but copying move.json to a new folder is enough. The second project's tickets 1 and 2 were
  never created, numbers.csv gave them the first project's copies, and one of their comments was
  added to an unrelated ticket. The titles all differed, and the run exited with 0.
- **"Has two copies, 102 and 103, so remove one" doesn't say which.** 102 had the comments and the
  parent, and 103 was a late double. Once 102 was removed, 103 got neither, and other tickets still
  mentioned `#102`. Each rerun reported that, and none mended it.
- **A parent link that didn't take isn't reported.** The tracker answered the PATCH with 200, but
  dropped `parent`. The run and its rerun exited with 0 and named nothing, though the final check
  reads each parent. A link that somebody removes during the run isn't named either.
- **A link's query is dropped even if it names a file.** `![img](https://old.example/tickets/2?attachment=5)`
  becomes `![img](https://new.example/t/102)`, and the old address isn't listed.
- **More mentions that stay `#2`, unlisted:** one in a footnote's indented second paragraph, and one
  in a table's cell between two others that each have a lone backtick.
- **Addresses with no scheme.** `old.example/tickets/2` is neither rewritten nor listed, and
  `medium.com/@ann` becomes `medium.com/@ann.lee`.
