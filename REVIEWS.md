# Reviews

## 2027-01-07, at 0c278b1
I ran the built program against two stand-in trackers over real sockets. Below, the new tracker
numbers from 101, old tickets 1 and 2 exist, and `links` and `names` are as in README.md's example.

I tried about 80 awkward texts, 72,000 random tickets for panics, 13 statuses for each kind of
write, lost replies, late requests, kills, a 413 before the body is read, odd cursors and tracker
names, a linked folder, a cut record.json, two runs at once, 8,000 tickets with 30,000 authors, and
15,000 comments on one ticket. Nothing was doubled, out of order or unduly slow, and nothing panicked.

### Bugs, worst first
**1. The words after a link to a comment are deleted, without warning.** It happens when no space
follows the link, which is usual in Chinese and Japanese.

| Old text | Right | The copy |
|-|-|-|
| `详见https://old.example/tickets/2#note_3，升级前必须先备份数据库。另见#2。` | `详见https://new.example/t/102，升级前必须先备份数据库。另见#102。` | `详见https://new.example/t/102` |
| `See https://old.example/tickets/2#c3—never deploy this` | `See https://new.example/t/102—never deploy this` | `See https://new.example/t/102 deploy this` |
| `https://old.example/tickets/1#c1,https://old.example/tickets/2#c4` | both links | `https://new.example/t/101` |

The run exits with 0 and lists nothing. A comment loses its words too, and can't be repaired.
NOTES.md's rule for where a bare address ends allows this, but its rule 5 keeps all other text, and
no owner wants a sentence lost. Leaving such a link as written, and listing it, would also be right.

**2. A line that starts by talking about `<code>` can swap prose and quoted code.** The body is:

    <code> tags lose text, see #2

    ```
    foo</code>
    ```

    Also #2

    ```
    #2 0xdead
    ```

The two mentions in prose should become `#102`, and the code should stay. NOTES.md says that a
`<code>` followed by a space isn't closed if the next closing tag is quoted. The program did the
opposite: both mentions stayed `#2`, which is another ticket in the new tracker, and the code became
`#102 0xdead`. It exited with 0 and listed nothing. With `The ` before the first line, it's right.

**3. A tag with an attribute that's only talked about hides mentions.** The body is:

    A <script src="a.js"> tag breaks since #2. Add `</script>` to it.

By the same rule of NOTES.md, it should read `#102`, as it does with a bare `<script>`. It stayed
`#2`, unlisted, with exit code 0.

**4. A marked mention goes unlisted and unreported once the old text no longer has it.** Old 1's
body is `see #2`. The new tracker answers its repair with 422, which stops the run. To get past
that, the team changes the old body to `see the other`, and reruns. The copy still reads
`see old no. 2`, so by rule 4 it should be listed or reported. The run exited with 0, named nothing
and left unresolved.csv empty. After a finished move, such an edit likewise drops the rows of a body
or a comment that still reads `old no. 9`. README.md does advise a read-only old tracker, but it
also has a rerun take a refused comment as the old tracker then gives it.

### For the owner to decide
I saw each of these. They follow README.md or NOTES.md, but could hurt.

- **A refused comment is never tried again once a later one has a copy** (NOTES.md's open question).
  The comments were bob's, ann's and bob's, and a wrong entry for bob got a 422. After it was
  corrected, the rerun copied the third and named the first as missing, with no status or reason.
  The ticket says that each rerun tries it again. README.md's way out, a new folder, also brings
  back comments that people removed.
- **Mentions that stay `#2`, unlisted, and so point at the wrong ticket:** after any address with no
  space, as in `https://example.com/a，另见#2`; between a tag that's talked about and a later real
  one, as in `The <kbd> tag broke in #2. Press <kbd>V</kbd>.`; and in `PR#2` or `bug#2`.
- **The label of a link to another project is rewritten.** `[#2](https://github.com/other/lib/issues/2)`
  becomes `[#102](…/issues/2)`. Pasted changelogs are full of these.
- **Names.** `@annémarie` becomes `@ann.leeémarie`, and `josé@example.com` becomes
  `josé@ example.com`. In `@ann/@bob`, `@ann` stays, unlisted, and could notify somebody else.
- **A title near the tracker's limit can stop every run.** With a limit of 255, a title of 253
  characters that ends in `#2` would fit once rewritten. But it's created with `old no. 2`, which is
  refused, so no later ticket is moved.
- **An edit made just as a repair arrives is overwritten,** with exit code 0.
