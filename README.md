# Voice Clips That Clash

A children's app builds its spoken prompts by joining clips, such as "Where is the" and "polar
bear", that were recorded months apart. This page shows a voice director which joins sound wrong,
ranks the retakes that fix the most, and keeps track of the new takes. The measurements and play
counts are invented, and there's no audio.

A *join* is one clip playing straight after another. It's *jarring* if the pitch or the speed jumps
by more than its limit, *uneven* if only the loudness does, and otherwise *smooth*. Measurements are
distances from the *house voice*, which the first session set. A *library* is one set of recordings
of the script, and its *originals* are each clip's take 1. *Today* means the takes that are in use.

## Starting it

The page has no server, and is written in Stet. You need `stet`, and Node 22.15 or later. Run the
first of these commands, and open the address that it gives.

    stet run --watch    # serves the page at http://127.0.0.1:8080
    stet test           # runs the tests, some of them in Chromium
    stet prove          # proves the claims
    stet release        # writes the site to site/dist

## An example

These are the figures that you'll see on a first visit.

1. **Read the retake list.** The top of the page says that 134 of 418 joins are jarring, and the
   list has 17 retakes. The first is "Show me the", which fixes 23 joins. Its direction to the actor
   is "Match neighbors: 1.2 dB louder, 0.4 semitones lower, 29 wpm slower".
2. **Preview it.** Move the slider above the list to 5 retakes. The whole page now shows how things
   would be after those. There are 75 jarring joins, and jarring plays fall by 54%.
3. **Download the sheets.** Press Download 5 retakes for the actor's sheet, which ends with "12
   retakes are left out, and 75 joins still jar". Then open Level adjustments, and press Download
   for after 5 retakes. That's the engineer's sheet, with 16 adjustments.
4. **Log a take.** Go back to Retakes, and press Log beside "Show me the". The form starts at the
   retake's aim of +0.2 dB, +0.3 semitones and +1 wpm, and says "This take fixes 23 jarring joins,
   and opens 0." Suppose that the actor hit that aim, and press Save take. The preview ends.
5. **Sign it off.** Press Sign off, and close the dialog. There are now 111 jarring joins, and 16
   retakes on the list. Recorded shows "Show me the" signed off on take 2, with 23 joins fixed.

There's more that you can do:

- Drag across a chart, or click a session, to see the prompts that those clips are in and how often
  children hear them. Escape cancels a drag. The sliders under the charts brush too, and give a
  screen reader each value with its unit.
- Click a dot or a retake, or type in Find a clip, to read that clip's measurements and tie it to
  the clips that it plays beside. Takes and sign-off then opens its takes.
- Click a prompt to see each join close up, and which retake or adjustment fixes it.
- Use Clash limits to set how wide a gap goes unnoticed, or Invent new recordings to get another
  library. The browser remembers both, along with your takes and sign-offs.

## The rules that must always hold

1. Only clips that play next to each other can clash. So the bedtime session, which is far from all
   the others but plays only beside itself, costs nothing.
2. Retakes are chosen one clip at a time, by how many jarring joins each one fixes.
3. A fixed join is credited once. A list never credits one retake's join to another, and Recorded
   credits each to just one take, so that its figures add up to the count above them.
4. Uneven joins are listed for a level adjustment, and never call the actor back.
5. The list never retakes a signed-off clip, or opens a jarring join with one.
6. Starting from the originals, logging the retakes in order, exactly as aimed, and signing each off
   leaves the rest of the retake list as it was.
7. With every clip back on take 1 and nothing signed off, every figure and list is as it was before.
8. While it's in use, a take with a new pitch or speed keeps each join that it fixed, until that
   join jars again.
9. Recorded's figures depend only on what's saved and on the limits, so every tab and reload shows
   the same. A preview, a selection, a sign-off or deleting a take never changes them.
10. A take that's logged is saved, or the page says that it isn't. The one exception is two tabs
    that save at the same moment, which is among the limits below.

## The other rules, and the limits

### Figures and selections

- Every figure, chart, prompt, list and sheet starts from today's takes.
- The usual limits are 3 dB, 1.5 semitones and 16 words a minute. They're made up too.
- A join counts once, however many prompts share it. A prompt is as bad as its worst join.
- Brushes and a session narrow each other, and a brush includes its ends.

**Limit.** A join is heard once for each time that it plays, so a fix is heard twice in a prompt
where both of a clip's joins are fixed. The fix to "purple" is heard 17,974 times a week, in prompts
that play 11,160 times. Ties in both lists go by that sum.

### The retake list

- A retake aims for the house voice, or for the median of the clips that it plays beside, as they
  sound after the retakes above it. Until a take is logged, the list supposes that the actor hits
  the aim. A join counts as fixed only if it's then within the pitch and speed limits.
- Each measure has its own median. For an even number of clips, that's halfway between the middle
  two, rounded toward the house voice.
- A retake takes its aim's loudness too. That can leave a join uneven, whether it was smooth or
  jarring, and the level adjustments then fix it. One that was jarring still counts as fixed, and
  its close-up says that it's left uneven.
- A tie goes to the fixes that are heard most, then to the retake that opens fewest joins, then to
  the clip that was recorded first, and last to the house voice.
- A good clip may be retaken to match its neighbors, if that fixes the most joins or wins a tie.
- A retake may open a jarring join with a clip that drifted along with it, if it fixes more than it
  opens and the list may still retake the other clip. Its row says so. The credits can therefore add
  up to more than today's count, and a later retake can fix more than an earlier one.
- The list may retake a clip, or open a jarring join with it, only if that clip isn't signed off,
  and either jars today or is on take 1 and jarred among the originals. It never retakes a clip
  twice.
- When no retake is allowed, the list stops, and any joins that still jar are shown after it as
  *leftovers*. Their clips are never drawn as ones to keep. At the usual limits, 2 of the first 100
  libraries have some.
- On the page, a leftover names any retake that opens it, and any of its clips that's signed off. If
  there are leftovers and any clip is signed off, the page also says how many there would be with
  the same takes and no sign-offs.

**Limits.** A list needn't be the shortest possible. It tries only two aims, so a leftover may have
a fix that it didn't find. With "snowflakes" signed off, "seven" isn't listed, though a take at 0
dB, +0.4 semitones and 0 wpm fixes 8 joins.

Logging a take makes a new list, and rule 3 is about one list at a time. The new one may undo a take
that isn't signed off, by reopening its joins and crediting them to another retake, or by calling
back a clip that was recorded as aimed. Sign a take off to keep it.

### Level adjustments

- An adjustment changes only a clip's loudness, to its group's level. Clips are in one group if a
  chain of joins links them, and its level is their median before any adjustment. So bedtime stays
  quiet.
- Adjustments are ranked as retakes are, and go on until no join is uneven. So one may open a join
  with a clip that was fine, or fix nothing until a later one is made.
- A clip gets at most one adjustment, and only while it's in an uneven join.

### The preview

- The preview starts at no retakes. The level list on the page and both downloads follow it, so
  slide to the retakes that you'll record.
- A sound that the preview has changed says so in its clip's reading, on all three of its dots and
  in the close-up, in place of any take's number or date. The dots keep their ring and square.
- If a join clashes today and is smooth in the preview, its close-up says that the preview fixed it.
- Saving or switching a take, or changing a sign-off, ends the preview in every tab. Deleting a take
  doesn't.

### The sheets

- With the same preview, carrying out the retake sheet and then the first level sheet on offer
  leaves no uneven join. Each button says which retakes it's for, and downloading never moves the
  preview.
- The retake sheet has the previewed retakes, or all of them if none is previewed. A sheet of the
  whole list ends with the leftovers. A shorter one has none, and its last row says how many retakes
  it leaves out, and how many joins jar after those that it has.
- The level sheet is for after the previewed retakes. If none is previewed, and the retake list
  isn't empty, there are two. The first is for after all the retakes, and the second for recording
  none. A level sheet with nothing to adjust is still on offer, and has just its headings.
- "Check it in" names a prompt that has a join that the row fixes, or else any of its clip's prompts
  if the row fixes none. It's the most heard one that's clean once that row and those above it are
  done. Clean means not jarring on the retake sheet, and smooth on the level sheet. If none is
  clean, it's the most heard, followed by "(still clashes)", as a leftover's always is. A tie goes
  to the first in the script.
- "Take", the last column, is the take that a row's directions start from, and is blank in "Left
  over" and "Left out" rows. That's the take in use, unless a level sheet adjusts a clip that one of
  its retakes replaces first. Then it's the number that the retake will get when it's logged.

### Takes and sign-offs

- A new take is numbered one above the clip's highest, and goes into use. Any take can be put into
  use, and any that's neither in use nor take 1 can be deleted. The others keep their numbers, so
  only a deleted highest number is used again.
- The form starts at the clip's aim if it's on the retake list, and otherwise at its take in use. It
  says how many jarring joins the take would fix and open against today, and never against a
  preview. Saving leaves the dialog open, so that the take can be signed off.
- A measurement has to fit its chart, ends included, in tenths for dB and semitones and in whole
  words a minute. It may begin with +, - or −. Spaces around it, ".5" and "1.50" are fine too.
- Any clip can be signed off, and until that's withdrawn its takes can't be added to, switched or
  deleted. Its neighbors may still be retaken, and it may still get a level adjustment.
- Sign off asks first if the form has been typed in and not saved, even back to what it started at,
  and names the take that it would sign off. Either answer keeps the typing. The question goes if
  another tab changes the clip's takes or the library.
- A double click or tap on Sign off, or on Withdraw sign-off, acts once.
- A clip stays in its session. A ring on its dots marks a later take, and a square marks a sign-off.
  The close-up names a later take in place of dates and months apart.

**Limit.** Deleting a take doesn't ask first, and has no Undo.

### Recorded

- Recorded lists each clip with a logged take or a sign-off. It counts the originals' jarring joins
  that are fixed today, and today's that are new. All of its figures are at the current limits.
- A clip on a later take shows how many of the originals' jarring joins that take has fixed, without
  subtracting any that it opened. A clip on take 1 shows no figure.
- Saves and switches are judged in the order they were made, and a fixed join belongs to the clip
  whose save or switch last stopped it jarring. While that clip has its original pitch and speed, as
  on take 1, the join goes to the other clip.
- Takes that were saved before the page kept their order count as made first, in the order of the
  originals' retake list, at the current limits and with no sign-offs. Clips that aren't on that
  list come last, in the order they were recorded.
- Retakes that are logged in order, as aimed, show what that list promised, less any joins that an
  earlier retake opened. For example, "snowflakes" promises 9 and shows 7.

### Libraries

- The page first opens with library 6, and Invent new recordings goes on to the next. Each library
  keeps its own takes and sign-offs.
- Invent asks first if the library has takes or sign-offs. The question goes if another tab changes
  the library.
- Undo goes back one library while its notice shows, and brings that one's takes back. It goes once
  the library has changed again, in any tab. A tab that slept through the change keeps its Undo,
  which does nothing unless the library is back at the one that it invented.
- A form closes when the library changes, and never saves into another.

**Limit.** There's no way back to an earlier library once its Undo has gone, after about 10 seconds.
Its takes are still stored, but nothing on the page reaches them.

### Saving, and several tabs

- Open tabs agree on the takes and sign-offs, and only a press saves them.
- A tab that slept through another's change logs its take after the ones that it missed. It won't
  switch, delete, sign off or withdraw until it has shown them.
- If the browser can't save, the page warns until that tab's next save with room, which takes its
  unsaved changes in too. Meanwhile the tab shows them together with what other tabs save. They
  count from when they were made, by the device's clock, so one may take a join that another tab had
  shown as a later take's.
- An unsaved change is lost if another tab changes the same clip first. A notice names it, with a
  take's measurements, and stays until it's dismissed.
- Limits or a library that couldn't be saved last until another tab saves its own.
- Saved settings that can't be read give way to the usual ones. Saved takes that can't be read give
  way to the originals, and the page says so.

**Limits.** Two saves in two tabs within a few milliseconds can lose one with no warning, since the
browser has no lock. A crash may forget the latest limits, and which library was open. The takes
outlast it, and come back when Invent new recordings reaches their library again.

Takes that can't be read can't be recovered from the page. The next save clears the warning, and
sets the old text aside in the browser's storage. Stet's pages are experimental, and this one has
been tried only in Chromium.

## What's proved, and what's only tested

The proofs hold for any clips, prompts and limits. They cover calls that return, so nothing proves
that a call ends, or that it never panics.

**Joins and figures.** It's proved that the joins that are checked are exactly the pairs that some
prompt plays one after the other (rule 1), and that their plays and verdicts, and each prompt's
verdict, are as described above. The counts of joins, prompts and plays are exact, and have every
prompt once. No jarring prompt is heard more than the one that's named as most heard, and one is
named if any jars. A selection has just the clips that match all of its parts, and its figures are
for just the prompts that play them. Turning a drag, a slider or a click into a selection is only
tested.

**The two lists.** It's proved that each row is the best that's allowed at that point, by the aims,
the ties and the choice of clips given above, and that a list ends only when no row is allowed (rule
2). A row is credited with exactly the joins that it fixes, which stay fixed and are credited to no
other row (rule 3). Every clash, even one that a row opens, is either credited or left over, and
never both. Changing any takes' loudness, or its limit, leaves the retakes' clips, order and credit
as they were, and the pitch and speed that they aim for (rule 4). An adjustment changes only one
clip's loudness, to the median of its group, and after the last one no join is uneven. Finding the
groups is only tested.

**Takes and sign-offs.** Looking up a clip's takes, and keeping them, is only tested. So nothing
proves that a logged take or a sign-off is kept (rule 10), and what follows is proved just for the
takes that the code is given.

- The retake list starts from the takes in use, and keeps rules 5 and 6. Rule 7 is proved of the
  sounds and the retake list. That the figures and the level list follow is only tested.
- The rules for numbering, using and deleting takes hold, and a signed-off clip's can't be changed.
  The take in use always exists, only deleting a take removes it, and a change to one clip leaves
  the others alone.
- When a tab's unsaved changes meet what's saved, each is counted as kept or as lost, and other
  clips' takes are left alone. Which are kept, and telling you of the lost ones, is only tested.
- The form's counts of the joins that a take would fix and open are exact, and a measurement that's
  accepted fits its chart. That it's the number that was typed, and that every value on the chart is
  accepted, is only tested.

**Recorded.** It's proved that its counts are exact, and that each fixed join is credited to just
one of its two clips (rule 3), which is the one described above, even for takes with no saved order.
A clip with its original pitch and speed is credited with nothing. A new save or switch goes at the
end of the record, and wins a join only by stopping it jarring (rule 8). Deleting a take or changing
a sign-off leaves that record alone. The rest of rule 9 is only tested. So are the use of the
originals' list for takes with no order, the place of a take that's saved late, and that retakes
made in order show what the list promised.

**The sheets.** The choice of the "Check it in" prompt is proved, and so is whether it's called
clean. Its ties, asking about the right row's sounds, and all the rest of the sheets are only
tested.

**The page.** Everything else is only tested. That includes inventing a library, the preview, the
saved settings, Undo, the questions before Invent and Sign off, double presses, the count of
leftovers with no sign-offs, and all that the page draws and says. No claim says that the page
passes the proved code the right library, takes, limits, preview or selection.

A few things are checked as the page runs. Saved limits mustn't be negative, and saved takes have to
keep their numbering and have the take in use, or else they count as unreadable. The page would
panic on a clip that isn't in the library or has no sound, on a median of no values, or on comparing
today and the originals at different limits.

## The code

It's all in site/src. From what the browser has saved, studio.stet works out today's sounds and the
retake list, and preview.stet works out the sounds that the page shows.

| Job | Files |
|-|-|
| The rules, with their claims | sound, prompts, tally, selection, median, group_levels, steps, plan, checks, takes, logbook, unsaved, credits |
| Only for proofs | ranking, and the lemmas in proofs/ |
| Invented data | script, library |
| Words, scales and sheets | axis, wording, call_sheet |
| The browser's storage | saved_takes, saved_settings |
| Other state | studio, preview, picker, pointer |
| The frame | app, controls, summary, saving_alert |
| The charts | charts, plot, legend, finder |
| The prompts | affected, prompt_table, sentence, close_up |
| The lists | lists, leftovers, recorded, clip_row, preview_controls, downloads |
| A clip's takes | takes_dialog, take_table, take_form |

A file's tests are beside it, in a .tests file of the same name. The helpers that they share are in
helpers/, for working the page, reading its sheets, storing takes and drawing small cases. Most page
tests use library 6, with figures from the owner or a separate program. These files span several
others:

| Tests | What they do |
|-|-|
| model | This is a slow, plain version of the rules. The planner is compared with it on small random libraries, with and without takes. |
| other_libraries, tips_and_close_ups | These compare the page's lists, sheets, figures, tips and close-ups with the model, in other libraries and previews. |
| directions | This carries out just what a direction says, and checks the sounds that result. |
| stored_text | This pins the text that people's browsers hold. |
| keyboard, signing_off | These cover the keyboard and screen readers, and the safeguards on Sign off. |
| readme | This runs the example above. |

The spec functions, ranking.stet, model.tests and the tests' own wording of directions are kept
apart from the code that they check, however alike they look, so that one slip can't change both.

The page uses Stet's look, data table, range slider, combobox, tabs, dialog, popover, tooltips,
toasts and icons. The two lists aren't data tables or sortable lists, since each row's credit
depends on those above it, and any other order would make it wrong. Recorded shares their rows,
since each is one button that picks a clip. The charts don't use extra/zoomable, because a drag
there is a brush. Escape is the page's only key of its own, so it has no shortcuts widget.
