# Reviews

## 2027-01-08: takes, sign-offs and what each take fixed

I ran commit 2f802d8 in Chromium, and found two bugs. Each case starts afresh in library 6, at the
usual limits. A take is given as dB, semitones, wpm.

### What I tried

- **A separate model,** on 80 random sets of takes, sign-offs and limits in libraries 6 to 12, with
  up to all 87 clips changed and takes at the charts' ends. The headline, the retakes' order and
  credit, the counts of leftovers, the "Take" column and Recorded all followed README.md's rules.
  Carrying out both sheets left no uneven join.
- **Doing things twice:** double clicks on Save take, Delete, Use, Sign off and Invent, double taps on
  Delete, and a held Enter in the form. Each acted once.
- **Odd input:** 22 spellings of a measurement, searches, drags that leave a chart or end in Escape,
  a preview on the table's last page, and the tightest limits. Nothing was wrong or slow.
- **Saved work:** takes logged out of order, reloads, two tabs, full storage, a killed browser, and
  Invent with Undo.

### Bug 1: Recorded credits a join that one take fixed to another take

**Input.** The actor redoes the Snow session's animals first. For each of "polar bear", "seal",
"puffin", "penguin", "reindeer" and "walrus", press Log, Save take and Sign off, leaving the form as
it starts (0, 0, 0). Recorded shows 8 joins fixed for each. The list's first row is now "Show me
the", with 29 joins fixed. Press Log, where the form also says 29, and save it as it starts (0, 0, 0).

**Right answer.** "Show me the" shows 29, and the animals still show 8. Their joins with "Show me
the" jarred until that take was saved. SPEC.md says "A join fixed by one retake is never credited to
another", and the ticket wants these figures to tell which takes earned their studio time.

**What it did.** "Show me the" shows 23, and each of the six signed-off animals goes up to 9. The
total, 77, is right. A reload shows the same.

**A take can also lose a join that it fixed.** Log "lion" at 0, 0, +14, and it shows 1 join fixed.
Then log "Show me the" at +0.2, +0.3, +1, whose form says that it fixes 22. They should show 1 and
22, since lion's join is still fixed and never jarred in between. They show 0 and 23.

README.md describes this as an open question, and recorded.tests expects it. I count it as a bug
because SPEC.md rules it out, and the page gives no hint that the figure differs from the promise.

### Bug 2: after one failed save, a tab can stop saving for good

**Input.** Open tabs A and B. Fill the browser's storage, and in A log a take of "Show me the". A
rightly says that it couldn't save. Free the storage. In B, log a take of "seal", which saves. In A,
log takes of "ten" and "nine", and then reload. In a page test, `set_storage_full` shows it too.

**Right answer.** "ten" and "nine" are saved, and both tabs show them and "seal". README.md says
that open tabs agree, and that the warning lasts until the browser can save, which by then it can.
Its exception, "unless another tab saves first", is only for the take that was already unsaved.

**What it did.** A never shows "seal", and saves nothing more, though the storage is nearly empty.
After the reload, all three of A's takes are gone. A's warning does stay up throughout, but it blames
the browser, and doesn't say that only a reload will let that tab save again.

### For the owner to decide

These are as README.md says, or it doesn't say. I saw each, and each could hurt.

1. **Should there be a way back to an earlier library?** Log a take, press Invent new recordings and
   accept. Undo shows for about 10 seconds. Pressing Invent again asks nothing, and its Undo goes back
   only to library 7. Library 6's takes are still stored, but nothing on the page reaches them.
2. **Should the list try more than two aims?** Sign off "snowflakes". There are 23 leftovers, for which
   "the list found no safe fix", and "seven" isn't on the list. Yet the form says that "seven" at 0,
   +0.4, 0 fixes 8 and opens 0. So the director may give up on joins that one retake would fix.
3. **Should deleting a take ask first, or offer Undo?** One click removes its measurements for good.
4. **Should the open library outlast a crash, as takes do?** Invent, log a take, and kill the browser
   at once. It reopens in library 6 with nothing recorded, and doesn't say why. The take does come
   back with Invent new recordings, but nobody would guess that.
5. **Can saves in two tabs at the same moment be left as they are?** With Save take pressed in both
   in the same millisecond, five times, 5 of the 10 takes were lost with no warning. That took a
   script, so one person is unlikely to meet it.
