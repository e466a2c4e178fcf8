# Reviews

## 2027-01-08: takes, sign-offs and what each take fixed

I ran commit 2f802d8 in Chromium, and found two bugs. Each case starts afresh in library 6, at the
usual limits. A take is given as dB, semitones, wpm.

### What I tried

- **A separate model,** on 80 random sets of takes, sign-offs and limits in libraries 6 to 12, with
  up to all 87 clips changed and takes at the charts' ends. The headline, the retakes' order and
  credit, the counts of leftovers, the "Take" column and Recorded all followed README.md's rules.
  Carrying out both sheets left no uneven join.
- **Doing things twice:** double clicks on Save take, Delete, Use, Sign off and Invent, double taps on
  Delete, and a held Enter in the form. Each acted once.
- **Odd input:** 22 spellings of a measurement, searches, drags that leave a chart or end in Escape,
  a preview on the table's last page, and the tightest limits. Nothing was wrong or slow.
- **Saved work:** takes logged out of order, reloads, two tabs, full storage, a killed browser, and
  Invent with Undo.

### Bug 1: Recorded credits a join that one take fixed to another take

**Input.** The actor redoes the Snow session's animals first. For each of "polar bear", "seal",
"puffin", "penguin", "reindeer" and "walrus", press Log, Save take and Sign off, leaving the form as
it starts (0, 0, 0). Recorded shows 8 joins fixed for each. The list's first row is now "Show me
the", with 29 joins fixed. Press Log, where the form also says 29, and save it as it starts (0, 0, 0).

**Right answer.** "Show me the" shows 29, and the animals still show 8. Their joins with "Show me
the" jarred until that take was saved. SPEC.md says "A join fixed by one retake is never credited to
another", and the ticket wants these figures to tell which takes earned their studio time.

**What it did.** "Show me the" shows 23, and each of the six signed-off animals goes up to 9. The
total, 77, is right. A reload shows the same.

**A take can also lose a join that it fixed.** Log "lion" at 0, 0, +14, and it shows 1 join fixed.
Then log "Show me the" at +0.2, +0.3, +1, whose form says that it fixes 22. They should show 1 and
22, since lion's join is still fixed and never jarred in between. They show 0 and 23.

README.md describes this as an open question, and recorded.tests expects it. I count it as a bug
because SPEC.md rules it out, and the page gives no hint that the figure differs from the promise.

### Bug 2: after one failed save, a tab can stop saving for good

**Input.** Open tabs A and B. Fill the browser's storage, and in A log a take of "Show me the". A
rightly says that it couldn't save. Free the storage. In B, log a take of "seal", which saves. In A,
log takes of "ten" and "nine", and then reload. In a page test, `set_storage_full` shows it too.

**Right answer.** "ten" and "nine" are saved, and both tabs show them and "seal". README.md says
that open tabs agree, and that the warning lasts until the browser can save, which by then it can.
Its exception, "unless another tab saves first", is only for the take that was already unsaved.

**What it did.** A never shows "seal", and saves nothing more, though the storage is nearly empty.
After the reload, all three of A's takes are gone. A's warning does stay up throughout, but it blames
the browser, and doesn't say that only a reload will let that tab save again.

### For the owner to decide

These are as README.md says, or it doesn't say. I saw each, and each could hurt.

1. **Should there be a way back to an earlier library?** Log a take, press Invent new recordings and
   accept. Undo shows for about 10 seconds. Pressing Invent again asks nothing, and its Undo goes back
   only to library 7. Library 6's takes are still stored, but nothing on the page reaches them.
2. **Should the list try more than two aims?** Sign off "snowflakes". There are 23 leftovers, for which
   "the list found no safe fix", and "seven" isn't on the list. Yet the form says that "seven" at 0,
   +0.4, 0 fixes 8 and opens 0. So the director may give up on joins that one retake would fix.
3. **Should deleting a take ask first, or offer Undo?** One click removes its measurements for good.
4. **Should the open library outlast a crash, as takes do?** Invent, log a take, and kill the browser
   at once. It reopens in library 6 with nothing recorded, and doesn't say why. The take does come
   back with Invent new recordings, but nobody would guess that.
5. **Can saves in two tabs at the same moment be left as they are?** With Save take pressed in both
   in the same millisecond, five times, 5 of the 10 takes were lost with no warning. That took a
   script, so one person is unlikely to meet it.

## 2027-01-08, second review: prompts, close-ups, previews and other browser settings

I ran the release build of commit a42bd5b in Chromium, and found no new bug. The code hasn't changed
since the review above, so its two bugs still stand. Cases are written as they are there.

### What I tried

- **A separate model of what the first review didn't compare,** on 40 random sets of takes,
  sign-offs, limits and previews, with dragged brushes and sessions. It agreed on every page of the
  prompt table, 1,380 close-ups, the dots' colors, "fewer prompts jar" and "jarring plays fall by".
- **Logging the first retake as aimed, again and again, with no sign-offs.** In the model, the list
  always ran out, and it changed along the way in 3 of libraries 6 to 70. See question 6.
- **The table's** sorting, searching and filters, and a clip with 120 takes.
- **Saved work:** storage that's blocked, cleared by another tab, cut short, or full during Invent
  and Undo, and coming back with Back after another tab's take.
- **Other browser settings:** four locales and time zones, windows from 320 pixels wide, touch drags
  and scrolls on a chart, and double taps where a button moves under the finger.
- **About 5,000 random presses and entries in two tabs,** with no panic.

### For the owner to decide

Each follows README.md or your tickets, or they don't say. I saw each, and each could hurt.

6. **Should the list undo a take that isn't signed off?** SPEC.md says that a join fixed by one retake
   is never credited to another. That holds within one list, but logging a take makes a new list.
   - Log "Show me the" at 0, +1.5, 0, and Recorded credits it with 20 joins. Retake 1 then reopens 6
     of them, and the Snow animals' rows are credited with those.
   - It can happen when the actor hits every aim. In library 49 (Invent 43 times), log the first row
     12 times, as its form starts. The list, which had each clip once, now calls back "nine", "seven"
     and "eight". It also adds four clips that it had left alone, so it no longer matches the sheet.
7. **Should a previewed sound be marked as one?** Log "polar bear" at +5.0, 0, 0, sign it off, and
   preview the level adjustments. The page reads "+0.2 dB, 0 semitones, 0 wpm, signed off on take 2",
   though take 2 is +5.0. And with all 17 retakes previewed, the close-up of "Hooray! You found the
   seal", which jars today, gives seal's 2026 date and says "There's nothing to fix". Only the
   preview's notice says otherwise, and on a phone the close-up covers it.
8. **Should a fix count twice in one prompt?** Click "purple" under Level adjustments. Its row says
   "the fix is heard 17,974 times a week", while all its prompts are "heard 11,160 times a week". It
   plays mid-sentence, and both joins count. The same sum breaks ties in both lists.
9. **Should Sign off be harder to get wrong?**
   - Press Log for "Show me the", type a take, and press Sign off without Save take. It signs off the
     original and saves no take, leaving 37 joins over. The dialog does say "take 1".
   - Save a take, and double-click the lower part of Sign off. The second click lands on Withdraw
     sign-off, so the clip ends up not signed off. On a tablet, a double tap in the middle does too.
10. **Should unreadable takes be recoverable?** With two takes saved, I cut the stored text short by
    hand. The page warns, as README.md says, but the next take clears the warning for good. The old
    text is still stored, and nothing on the page mentions or reaches it.
