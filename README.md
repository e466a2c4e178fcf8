# Voice Clips That Clash

A children's app builds its spoken prompts by joining clips, such as "Where is the" and "polar
bear", that were recorded months apart. This dashboard finds the joins that sound wrong, and ranks
the retakes that fix the most. The measurements and play counts are invented, and there's no audio.

It's a web page with no server, written in Stet. Stet's pages are experimental, and this one has
been tried only in Chromium. It needs Node 22.15 or later.

    stet run --watch    # serves it at http://127.0.0.1:8080
    stet test           # runs the tests, some of them in Chromium
    stet prove          # proves the claims
    stet release        # writes the site to site/dist

## Using it

- **Drag across a chart, or click a session,** to see the prompts that those clips are in and how
  often children hear them. Brushes and a session narrow each other. The sliders under the charts
  brush too, and Escape cancels a drag.
- **Click a dot or a retake** to tie that clip to the clips that it plays beside.
- **Click a prompt** to see each join close up, and which retake or adjustment fixes it.
- **Slide along the retake list** to see the whole page as it would be after that many retakes. The
  level adjustments follow, so slide to the retakes that you'll record before you download them.
- **Clash limits** sets how wide a gap goes unnoticed, and **Invent new recordings** makes other
  measurements for the same script. The browser remembers both.

## The rules

A *join* is one clip playing straight after another. It's *jarring* if the pitch or the speed jumps
by more than its limit, and *uneven* if only the loudness does.

1. Only clips that play next to each other can clash. The bedtime session is far from all the
   others, but plays only beside itself, so that distance costs it nothing.
2. Retakes are chosen one clip at a time, by how many jarring joins each fixes.
3. A join that one retake fixes is never credited to another.
4. Uneven joins are listed for a level adjustment, and never call the actor back.

### Where the brief was silent

- **What a retake sounds like.** It matches either the *house voice*, which the first session set,
  or the median of the clips that it plays beside. A join counts as fixed only if it's then within
  the pitch and speed limits. The page supposes that the actor hits the aim exactly, loudness too.
- **A retake can open a join** with a clip that drifted along with it, and the list says when. That's
  allowed only if it fixes more than it opens, and the other clip jarred from the start and hasn't
  been retaken. So the credits can add up to more than today's count, and a later retake can fix
  more than an earlier one.
- **Some joins may be left over,** mostly under very strict limits. They follow the list.
- **A join counts once,** however many prompts share it. A tie goes to the fixes that are heard most.
- **The usual limits** are 3 dB, 1.5 semitones and 16 words a minute. They're made up too.

## What's proved

These hold for any clips, prompts and limits, in every call that returns.

- The joins that are checked are exactly the pairs that some prompt plays one after the other, and a
  prompt is as bad as its worst join (prompts.stet).
- A join needs a retake just when its pitch or speed is over the limit, and a level adjustment just
  when its loudness alone is (sound.stet, steps.stet).
- On either list, a step changes one clip, and is credited with exactly the joins that clashed before
  it and don't after it. None of those is credited to another step of that list, and all are still
  fixed at its end (plan.stet).
- Each step fixes at least as many joins as any other that was allowed at its turn, of the two aims
  that are tried for each clip. The list ends only when no step is allowed. It needn't be the
  shortest possible list.
- A clip that's in no jarring join at the start is never retaken, and no retake puts it in one. A
  level adjustment changes nothing but loudness.
- Every clash at the start is either credited to a step or still there at the end.
- A set of clips affects exactly the prompts that play one of them, each once (selection.stet). The
  jarring, uneven and smooth counts add up to all of those prompts and their plays (tally.stet).

## What's only tested

- Ties, the median aim, how often a join is heard, which count a prompt goes in, and listing the
  leftovers.
- That changing any clip's loudness leaves the retakes' order and credit as they were.
- Inventing the library, and which clips a brush or a session selects.
- All that the page draws, its gestures, the preview, the saved settings and the downloads. The page
  tests read back figures that a separate program worked out from the same measurements.

## The code

It's all in site/src.

| | Files |
|-|-|
| Rules | sound, prompts, steps, plan, tally, selection |
| Invented data | script, library |
| Words and scales | axis, wording, call_sheet |
| State | studio, picker, pointer |
| Views | app, controls, summary, charts, plot, affected, prompt_table, sentence, close_up, lists, preview |

The page uses Stet's look, data table, range slider, tabs, dialog, popover, tooltips, toasts and
icons. The two lists aren't data tables or sortable lists, since each step's credit depends on those
above it, and any other order would make it wrong. The charts don't use extra/zoomable, because a
drag there is a brush. Escape is the page's only key of its own, so it has no shortcuts widget.
