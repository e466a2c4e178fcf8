# Voice Clips That Clash

A children's app builds its spoken prompts by joining clips, such as "Where is the" and "polar
bear", that were recorded months apart. This dashboard finds the joins that sound wrong, and ranks
the retakes that fix the most. The measurements and play counts are invented, and there's no audio.

It's a web page with no server, written in Stet. Stet's pages are experimental, and this one has
been tried only in Chromium. It needs Node 22.15 or later.

    stet run --watch    # serves it at http://127.0.0.1:8080
    stet test           # runs the tests, some of them in Chromium
    stet prove          # proves the claims
    stet release        # writes the site to site/dist

## Using it

- **Drag across a chart, or click a session,** to see the prompts that those clips are in and how
  often children hear them. Brushes and a session narrow each other. The sliders under the charts
  brush too, and give a screen reader each value with its unit. Escape cancels a drag.
- **Click a dot or a retake, or type in Find a clip,** to read that clip's measurements and tie it to
  the clips that it plays beside.
- **Click a prompt** to see each join close up, and which retake or adjustment fixes it.
- **Slide along the retake list** to see the whole page as it would be after that many retakes. The
  level adjustments and both downloads follow, so slide to the retakes that you'll record.
- **Press Log beside a retake, or Takes and sign-off for the picked clip,** to enter a take that you've
  recorded, switch or delete takes, or sign the clip off. A ring on its dots marks a later take, and
  a square a sign-off. **Recorded** shows your progress, and how many joins each take has fixed.
- **Clash limits** sets how wide a gap goes unnoticed, and **Invent new recordings** makes other
  measurements for the same script. The browser remembers both, and your takes and sign-offs.

## The rules

A *join* is one clip playing straight after another. It's *jarring* if the pitch or the speed jumps
by more than its limit, and *uneven* if only the loudness does.

1. Only clips that play next to each other can clash. The bedtime session is far from all the
   others, but plays only beside itself, so that distance costs it nothing.
2. Retakes are chosen one clip at a time, by how many jarring joins each fixes.
3. A join that one retake fixes is never credited to another.
4. Uneven joins are listed for a level adjustment, and never call the actor back.

### Where the brief was silent

- **What a retake sounds like.** It matches either the *house voice*, which the first session set,
  or the median of the clips that it plays beside. A join counts as fixed only if it's then within
  the pitch and speed limits. Until a take is logged, the list supposes that the actor hits the aim.
- **A retake takes its aim's loudness.** That can make a smooth join uneven, or leave uneven one that
  it stops jarring, and the level adjustments then fix those. The second kind counts as fixed, and
  its close-up says that it's left uneven.
- **A good clip may be retaken to match its neighbors,** if that fixes the most joins or wins a tie.
- **A retake can open a jarring join** with a clip that drifted along with it, and the list says
  when. That's allowed only if it fixes more than it opens, and the list may still retake the other
  clip. So the credits can add up to more than today's count, and a later retake can fix more than
  an earlier one.
- **A list never retakes a clip twice,** or opens a jarring join with one that it may not retake
  (see Takes and sign-offs). It stops instead, and shows the leftovers.
- **A level adjustment brings a clip to its group's level,** and changes only loudness. Clips are in
  one group if a chain of joins links them, and its level is their median, so bedtime stays quiet.
  Adjustments are ranked as retakes are, and go on until no join is uneven. So one may open a join
  with a clip that was fine, or fix nothing until a later one is made.
- **The level list on the page follows the preview,** which starts at no retakes.
- **A sound that the preview has changed says so,** in its clip's reading, on all three of its dots and
  in the close-up, in place of any take's number or date. The dots keep their ring and square. In the
  close-up, a join that clashes today and is smooth in the preview says that the preview fixed it.
- **Some jarring joins may be left over.** They follow the retakes, on the page and on a sheet of
  the whole list, and their clips are never drawn as ones to keep. On the page, one that a retake
  opens names that retake. At the usual limits, 2 of the first 100 libraries have some.
- **A join counts once,** however many prompts share it. A tie goes to the fixes that are heard
  most, then to the step that opens fewest, then to the clip that was recorded first, and last to
  the house voice.
- **The usual limits** are 3 dB, 1.5 semitones and 16 words a minute. They're made up too.
- **Undo goes back one library,** while its notice shows. The page opens with library 6, and each
  Invent new recordings adds one. Once the library has changed again, in any tab, the older Undo
  goes. A tab that slept through the change keeps its Undo, which does nothing unless the library is
  back at the one that it invented.

### Takes and sign-offs

*Today* means the takes in use. Every figure, chart, prompt, list and sheet starts from them. Three
rules must always hold:

1. The list never retakes a signed-off clip, or opens a jarring join with one.
2. Starting from the originals, logging the retakes in order, exactly as aimed, and signing each off
   leaves the rest of the retake list as it was.
3. With every clip back on take 1 and nothing signed off, every figure and list is as it was before.

- **The list may retake a clip,** or open a jarring join with it, only if it isn't signed off, and it
  either jars today, or is on take 1 and jarred among the originals.
- **The original is take 1.** A new take is numbered one above the clip's highest, and goes into use.
  Any take can be put into use, and any that's neither in use nor take 1 can be deleted. The others
  keep their numbers, so only a deleted highest number is used again.
- **The form** starts at the clip's aim if it's on the retake list, and otherwise at its take in use.
  It says how many jarring joins the take would fix and open against today, and never a preview.
  Saving leaves the dialog open, so that the take can be signed off.
- **A measurement has to fit its chart,** ends included, in tenths for dB and semitones and in whole
  words a minute. It may begin with +, - or −. Spaces around it, ".5" and "1.50" are fine too.
- **Any clip can be signed off,** and until that's withdrawn its takes can't be added to, switched or
  deleted. Its neighbors may still be retaken, and it may still get a level adjustment.
- **Sign off asks first if the form has been typed in and not saved,** even back to what it started
  at, and names the take that it would sign off. Either answer keeps the typing. The question goes if
  another tab changes the clip's takes or the library.
- **A double click or tap on Sign off, or on Withdraw sign-off, acts once.**
- **A leftover says which of its clips are signed off.** If any clip is, the leftovers also say how
  many there would be with the same takes and no sign-offs. With no leftovers, it says nothing.
- **Saving or switching a take, or changing a sign-off, ends the preview,** in every tab. Deleting a
  take doesn't.
- **A clip stays in its session.** Its dots show a later take and a sign-off, and the close-up names
  a later take in place of dates and months apart.
- **Recorded** lists each clip with a logged take or a sign-off. At the current limits, it counts the
  originals' jarring joins that are fixed today, and today's that are new.
- **Each library keeps its own takes and sign-offs,** and open tabs agree on them. A form closes when
  the library changes, and never saves into another.
- **A tab that slept through another's change** logs its take after the ones that it missed. It won't
  switch, delete, sign off or withdraw until it has shown them. Only a press saves takes.
- **A take that's logged is saved, or the page says that it isn't.** If the browser can't save, the
  warning stays until that tab's next save with room, which takes its unsaved changes in too.
  Meanwhile the tab shows them together with what other tabs save. They count from when they were
  made, by the device's clock, so one may take a join that another tab had shown as a later take's.
- **An unsaved change is lost if another tab changes the same clip first.** A notice names it, with a
  take's measurements, and stays until it's dismissed.
- **Limits or a library that couldn't be saved** last until another tab saves its own.
- **Invent new recordings asks first** if the library has takes or sign-offs. Undo brings them back.
  The question goes if another tab changes the library.

### What each take fixed

In Recorded, a clip that's on a later take shows how many of the originals' jarring joins that take
has fixed, at the current limits. Joins that it opened aren't subtracted. A clip on take 1 shows no
figure. Four rules must always hold:

1. Each fixed join is credited to just one take, so the figures add up to the count above them.
2. While it's in use, a take with a new pitch or speed keeps each join that it fixed, until that join
   jars again.
3. A preview, a selection, a sign-off or deleting a take never changes the figures.
4. They depend only on what's saved and the limits, so every tab and reload shows the same.

- **A fixed join belongs to the clip whose save or switch last stopped it jarring.** Saves and
  switches are judged in the order they were made, at the current limits.
- **While that clip has its original pitch and speed,** as on take 1, the join goes to the other clip.
- **Takes that were saved before the page kept their order count as made first,** in the order of the
  originals' retake list, at the current limits and with no sign-offs. Clips that aren't on that list
  come last, in the order they were recorded.
- **Retakes that are logged in order, as aimed, show what that list promised,** less any joins that
  an earlier retake opened: "snowflakes" promises 9 and shows 7.

### The sheets

With the same preview, carrying out the retake sheet and then the first level sheet on offer leaves
no uneven join. Downloading never moves the preview, and each button says which retakes it's for.

- **The retake sheet** has the previewed retakes, or all of them when none is previewed. If it stops
  short of the whole list, it has no leftovers. Its last row then says how many retakes it leaves
  out, and how many joins jar after those that it has.
- **The level sheet** is for after the previewed retakes. With none previewed there are two: first
  the one for after all the retakes, and then the one for recording none. If the retake list is
  empty, there's one. A level sheet with nothing to adjust is still on offer, and has just its
  headings.
- **A "Check it in" prompt is clean at its row, or says that it isn't.** Of the prompts with a join
  that the row fixes (or all its clip's prompts, if it fixes none), it's the most heard that's clean
  once that row and those above it are done. Clean means not jarring on the retake sheet, and smooth
  on the level sheet. If none is clean, it's the most heard, followed by "(still clashes)", as a
  leftover's always is. A tie goes to the first in the script.
- **"Take", the last column,** is the take that a row's directions start from, and is blank in "Left
  over" and "Left out" rows. That's the take in use, unless a level sheet adjusts a clip that one of
  its retakes replaces first. Then it's the number that the retake will get when it's logged.

## Limits

- **There's no way back to an earlier library** once its Undo has gone, after about 10 seconds. Its
  takes are still stored, but nothing on the page reaches them.
- **The list tries only two aims,** so a leftover may have a fix that it didn't find. With
  "snowflakes" signed off, "seven" isn't listed, though a take at 0, +0.4, 0 fixes 8 joins.
- **Deleting a take doesn't ask, and has no Undo.**
- **A crash may forget which library was open,** and the latest limits. The takes outlast it, and
  come back when Invent new recordings reaches their library again.
- **Two saves in two tabs within a few milliseconds can lose one, with no warning,** since the browser
  has no lock.
- **Logging a take makes a new list, which may undo a take that isn't signed off.** It can reopen that
  take's joins and credit them to another retake, or call back a clip that was recorded as aimed. So
  "never credited to another" holds within one list. Sign a take off to keep it.
- **A fix is heard once for each join,** so twice in a prompt where both of a clip's joins are fixed.
  "purple"'s is heard 17,974 times a week, in prompts that play 11,160 times. Ties go by that sum.
- **Saved takes that can't be read can't be recovered from the page.** The next save clears the
  warning, and sets the old text aside in the browser's storage.

## What's proved

These hold for any clips, prompts and limits. A *step* is one row of a list, so a retake or a level
adjustment. A *clash* is a jarring join on the retake list, and an uneven one on the level list.

**Joins and prompts** (sound.stet, prompts.stet)

- The joins that are checked are exactly the pairs that some prompt plays one after the other. A
  join is heard once for each time that it comes in a prompt, at each of that prompt's plays.
- A join is jarring just when its pitch or speed is over the limit, and uneven just when its
  loudness alone is. A prompt is as bad as its worst join.

**The figures** (tally.stet, selection.stet)

- The jarring, uneven and smooth counts each have exactly the prompts that sound that way, and their
  plays. Together they have every prompt once.
- The counts of jarring and uneven joins are exact. No jarring prompt is heard more than the one
  that's named as most heard, and none is named only when none jars.
- A clip is selected just when it's the picked clip, if there is one, is from the chosen session, if
  there is one, and is inside every brush, ends included.
- The selected clips affect exactly the prompts that play one of them, each once, and the
  selection's counts and plays are of just those prompts.

**Both lists** (steps.stet, median.stet, group_levels.stet, ranking.stet, plan.stet)

- A retake changes one clip, to match the house voice or the median of its neighbors after the steps
  above it. Each measure has its own median, which for an even number is halfway between the middle
  two, rounded toward the house voice.
- A level adjustment changes nothing but one clip's loudness, and after the last one no join is
  uneven. Its aim is the median loudness of that clip's group, as the clips sound before any
  adjustment. Finding the groups is only tested.
- A step is credited with exactly the joins that clashed before it and don't after it. None of those
  is credited to another step of that list, and all are still fixed at its end.
- A retake is allowed just when it has one of those two aims, fixes more joins than it opens, and
  involves only clips that the list may retake (see below) and hasn't yet. That means its own clip,
  and any that it opens a join with.
- A clip gets at most one level adjustment, and only while it's in an uneven join.
- Each step is the best that's allowed at that point, by joins fixed and then by the rule for ties.
  The list ends only when no step is allowed.
- The leftovers are exactly the clashes that are still there at the end, each once. Every clash,
  even one that a step opens, is either credited to a step or a leftover, and never both. The
  credits and the leftovers add up to the clashes at the start and those that were opened.
- Changing any takes' loudness, or the loudness limit, leaves the retakes' clips, order and credit
  as they were, and the pitch and speed that each aims for.

**Takes and sign-offs** (takes.stet, logbook.stet, unsaved.stet, steps.stet, tally.stet, axis.stet)

These rules are proved for the takes that they're given. Looking up a clip's takes and saving changes
to them are only tested, so nothing proves that a logged take or a sign-off is kept.

- The retake list starts from the takes in use. It never retakes a signed-off clip, or opens a
  jarring join with one. It may do either to any other clip just when that clip jars today, or is on
  take 1 and jarred among the originals.
- Starting from the originals, logging the retakes in order, exactly as aimed, and signing each off
  leaves the rest of the retake list as it was.
- With every clip on take 1 and no sign-offs, the sounds and the retake list are the originals'. That
  the figures and the level list then follow is only tested.
- A clip's take in use always exists, and no two of its takes share a number. A new one is numbered
  one above the highest, and goes into use.
- Logging, switching and signing off never remove a take. One can be deleted just when it's neither
  in use nor take 1, and its clip isn't signed off.
- A signed-off clip's takes can't be changed, and a change to one clip leaves the others alone.
- When a tab's unsaved changes meet what's saved, each is counted as kept or as lost, and the takes of
  other clips are left alone. Which are kept, and telling you of the lost ones, is only tested.
- The form's counts of the jarring joins that a take would fix and open are exact. So are Recorded's
  counts of the originals' jarring joins, those that are fixed, and those that are new.
- A measurement that's accepted fits its chart. That it's the number that was typed, and that every
  value on the chart is accepted, is only tested.

**What each take fixed** (credits.stet, logbook.stet)

- A join is credited just when it jarred among the originals and doesn't today, and then to exactly
  one of its two clips. So the clips' figures add up to the count of fixed joins.
- A clip that has its original pitch and speed, as one on take 1 does, is credited with nothing.
- A fixed join goes to the clip whose save or switch last stopped it jarring, or to the other clip
  while that one has its original pitch and speed.
- One more save or switch wins a join only by stopping it jarring. Otherwise the clip that fixed it
  keeps it, for as long as that clip has a new pitch or speed and the join doesn't jar.
- A new save or switch goes at the end of the record that this is worked out from. Deleting a take or
  changing a sign-off leaves that record alone.
- If a join hasn't jarred since before the first save or switch on record, it's judged by the takes that
  were in use then. If just one would have fixed it alone, that one did. Otherwise it's the earlier
  on the list if either would do, and the later if it needs both.

That the page uses the originals' retake list for that, that retakes made in its order show what it
promised, and where a take that's saved late goes in the record, are only tested.

**The prompt to check a row in** (checks.stet)

- It plays one of the row's joins, or its clip if the row has none. It's the most heard such prompt
  that's clean, or the most heard of all if none is, and it's called clean just when it is. That a
  sheet asks about the sounds at the right row, and prints the answer, is only tested. So are ties.

### Where the proofs stop

- They cover calls that return. Nothing proves that a call never panics, or that it ends.
- A list needn't be the shortest possible, and some aim other than the two might fix a leftover.
- They end at the functions in those files. No claim says that the page passes them the right
  library, takes, limits, preview or selection, or draws what they return.

## What's checked as it runs

That each clip in a prompt or a join is in the library, that each clip has a sound, that today and
the originals are compared at the same limits, that a median is of at least one value, that saved
limits aren't negative, and that saved takes keep their numbering and have the take in use. Bad
settings give way to the usual ones. Bad takes give way to the originals, and the page says so. The
others would panic.

## What's only tested

- Inventing the library, and turning a drag, a slider or a click into a selection.
- Finding each clip's group.
- All that the page draws, its wording, the preview, the saved settings, Undo and the downloads.
  That includes the two sheets being for the same retakes, their "Take" column, and the count of
  leftovers with no sign-offs.
- Saving takes and sign-offs, saving again after a failure, and keeping tabs and libraries apart.
- Asking before Invent or Sign off, and that a double press acts once.
- That Recorded's figures ignore previews, selections and sign-offs, and are the same in every tab.

Most page tests use the library that the page opens with, and figures from the owner or a separate
program. model.tests is a slow, plain version of the rules. The planner is compared with it on small
random libraries, with and without takes and sign-offs. So is the page for three other libraries:
every row, leftover and downloaded line of both lists, and for one of them the headline, each
session and a brush on each chart. Other tests carry out just what the directions and the sheets
say, and check the sounds that result. Drawn cases check the credit after each change to the takes,
saves in three tabs with storage full at random, and what the tips and close-ups say in a preview.

## The code

It's all in site/src.

| | Files |
|-|-|
| Rules | sound, prompts, median, group_levels, steps, plan, takes, logbook, unsaved, credits, checks, tally, selection |
| Only for proofs | ranking, proofs/plan, proofs/loudness, proofs/resuming |
| Invented data | script, library |
| Words and scales | axis, wording, call_sheet |
| State | studio, picker, pointer |
| Views | app, controls, summary, charts, plot, finder, affected, prompt_table, sentence, close_up, lists, preview, takes_dialog, take_table, take_form, saving_alert |

The page uses Stet's look, data table, range slider, combobox, tabs, dialog, popover, tooltips,
toasts and icons. The two lists aren't data tables or sortable lists, since each step's credit
depends on those above it, and any other order would make it wrong. Recorded shares their rows,
since each is one button that picks a clip. The charts don't use extra/zoomable, because a drag
there is a brush. Escape is the page's only key of its own, so it has no shortcuts widget.
