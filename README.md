# Lunar Orbiter Pointing Timeline

A page for sketching where a Moon probe points. You place clips that aim its camera at craters or
its antenna at Earth. The page fills the gaps with rate-limited turns, and checks every second for
sunlight in the camera. It also follows the pictures through the recorder, to show which get home.
It runs in the browser, with no server.

It's written in Stet. Stet's pages are experimental, and this one has only been tried in Chromium.

    stet run --watch    # serves it at http://127.0.0.1:8080
    stet test
    stet prove
    stet release        # writes the site to site/dist

## Using it

The page opens on a sample with three faults, and pictures left aboard. Each has a button under
**Checks** that mends it, though the last needs a third orbit to get everything home.

- **Add crater** and **Add downlink** put a clip of up to 900 s in the next free stretch that has
  its target in view, or else in an earlier one. They look first for one of 3 minutes, with time for
  a turn of 120° on each side. Failing that, any will do that has time for the clip's own two turns,
  however brief. If there's none, the clip goes by the playhead, and a notice says whether the
  target isn't in view in any free time, or the turns don't fit.
- Drag a clip to move it, drag an edge to trim it, or set its times and roll under **Details**. That
  also says what became of a clip's pictures, and can mark them urgent.
- **Trim to what's in view** cuts only a clip's two ends, and keeps every pass that has contact or
  imaging. If all that's hidden lies between such passes, the finding stays with no trim, and says
  that the clip spans more than one pass.
- Drag along the ruler, or press Play, to see the craft, its cones and the amount aboard.
  **Ride along** gets close.
- The round map is the whole sky, with the Sun in the middle. Select a turn, and then press **Add a
  detour** for a safe one. To choose your own, drag on the map or press **Type in a detour**.
- Select a turn and switch on **Gentle** under Details, to have it use the whole gap.
- **Mission** has the orbit, the rate limit, the keep-out angle, the recorder's and the link's
  settings, the least elevation, and the Sun's and Earth's directions.
- **Export** gives the sequence as CSV, by step or by second. Its quaternions turn the craft's axes
  (camera +z, antenna +x) into the Moon's (x through 0°N 0°E, z north). The last columns are
  in Mbit, and aboard_mbit is at the end of a step, or at a second's own instant.
- The plan is kept in the browser, and **Plan** saves or opens it as a file. Help lists the keys.

## Gentle turns

An ordinary turn goes at the rate limit, and then waits. A gentle one spares the reaction wheels.

- **Flying.** It takes the same path, at one steady rate. It starts as the clip before it ends, and
  arrives as its own clip starts, with no hold. A detour's two legs share the gap in proportion to
  their angles, to within a second, and each has a steady rate. A turn with no rotation to make is
  still just a hold.
- **The limit comes first.** If the gap is too short, a gentle turn is flown as an ordinary one, and
  shows the same missing seconds. Its switch stays on, for when there's room.
- **The switch** is off at first, and in older plans. It stays with the clip that the turn leads to,
  and the rate follows when either clip is moved or trimmed.
- **Showing.** Its block on the timeline is hollow, and covers the time that it takes. Under Details,
  Rate is the rate that's flown, or the faster leg's, to three decimals. Needs, Gap and Spare read as
  they would with the switch off. The exported files keep their columns and their rows' names.
- **Always,** making a turn gentle changes neither its path nor the attitudes in any clip. But any
  Sun on that path is in the camera for longer, and at other times. A plan with no gentle turn flies
  and exports exactly as it did before there was a switch.

## Getting the pictures home

- **Taking.** A second counts as imaging if, for all of it, its crater is sunlit and tracked, and
  sees the craft above the least elevation. It takes the camera rate, even with the Sun in the
  camera. The recorder starts empty. What fits is stored, the rest is lost, and nothing is
  overwritten.
- **Sending.** The first lock-on seconds of each unbroken stretch of contact send nothing, but count
  as contact. Each later second sends up to the downlink rate: urgent pictures first, and otherwise
  the oldest.
- **Mending.** Checks reports each clip that loses pictures, and the total left aboard. Each has a
  button that adds one downlink to lessen that amount, to nothing if it finds room. That changes no
  other clip, brings no new Sun or missing seconds, and costs no imaging or contact. If no such
  downlink is found, the page says so and changes nothing.
- **Always,** for each clip and in all, what's been taken is exactly what's lost, sent and aboard.
  The recorder is never overfull or below empty. Nothing is sent before it's taken, or outside
  locked-on contact.
- A plan from before the recorder takes the default settings, and keeps its attitudes, its four
  totals and its verdict.

## The rules, and how they're checked

The proofs stop at the trigonometry, so it's only tested that an attitude really aims at its crater,
Earth or a detour. They also stop at the values that are handed to the page or written to a file,
and say nothing of a call that panics or never ends. rules/promises.stet follows the main ones from
a plan to its verdict.

**A turn is never drawn faster than the craft's limit.** The pictures, the checks and the exports
all read one list of attitudes, with one for each second.
- *Checked on every call:* each second's whole rotation is measured before it's added to that list,
  and the code panics if it's over the limit by more than a millionth of a degree.
- *Proved:* nothing gets into the list without that check, and the limit is the mission's. The
  claim has its own copy of the formula and of the millionth, so the check can't drift from them.
  What a leg of a turn needs is the fewest whole seconds that the limit allows for its rotation.
- *Only tested:* that the formula is right, that the check never trips, and that the craft is drawn
  from the list.

**A gap that's too short shows the missing seconds.** The turn runs on into the next clip.
- *Proved:* there's a turn for each clip but the first. It starts as the clip before it ends, from
  wherever the craft then is. The gap would be long enough with the missing seconds added, and not
  with any fewer. Each short gap has a finding with those seconds, no other gap has one, and the
  Missing total is their sum.
- *Only tested:* that a turn lasts as long as its legs need together, that it ends on target, and
  that the timeline, the panels and the sequence show the missing seconds.

**A gentle turn uses its whole gap, on the same path.**
- *Proved:* if it has a rotation to make and no missing seconds, it runs from the end of one clip to
  the start of the next. Any other turn lasts for the seconds under Needs, unless it's given up. A
  detour's legs share the gap by their angles, to within a second, and neither has to break the
  limit. From the same starting attitude, the switch changes neither where the legs lead, nor Needs
  or Missing.
- *Only tested:* that each leg is flown in its share, at a steady rate, along the ordinary path,
  and that no attitude outside the gap changes. The tests fly generated plans both ways, and compare
  every second. That a plan with no gentle turn exports as before is tested on one saved file.

**Sun checks cover each second of the turns as well as the clips.**
- *Proved:* the list has every second of the timeline. A second is flagged exactly when the camera's
  closest angle in it is inside the keep-out, unless it begins and ends in a shadow that you've
  chosen to trust. One that begins or ends with the Sun in the camera is always flagged. The Sun
  total and the findings each add up to the flagged seconds.
- *Only tested:* working out the angle to the Sun, finding its dip between two whole seconds, and
  the Moon's shadow.

**Time with Earth behind the Moon never counts as contact.**
- *Proved:* a second is contact exactly when it's in a downlink, after that clip's missing seconds,
  and Earth isn't found to be hidden during it. None begins or ends with Earth hidden, none is in a
  turn, and the Contact total counts each once.
- *Only tested:* working out when Earth is hidden, finding a dip behind the Moon that's over within
  a second, and that the antenna has reached Earth when contact begins.

**Export warns of a plan that can't be flown, and its files agree with the checks.**
- *Proved:* the verdict is a warning exactly when a second has Sun in the camera, a gap is too
  short, or the craft falls behind a crater, even one that's out of view. With no warning, every
  crater is tracked at each whole second of its clip.
- *Proved:* the file of every second has a row for each, with its own Sun angle, flags and amount
  aboard. The sequence's rows cover each second once. Each has its own seconds of contact and its
  own Mbit taken, lost, sent and aboard, and lists any seconds of Sun that it has.
- *Only tested:* that the dialog shows the verdict, writing the rows as CSV, and the choice of the
  quaternions' signs. In the sequence, so are the steps' names, the closest angle, the other
  findings, and that a clear row lists no Sun.

**Every Mbit that's taken is lost, sent or aboard.**
- *Proved:* that holds at every second, in all and for each clip, and the clips add up to the whole.
  The recorder is never overfull or below empty. Each imaging second takes the camera rate, and
  loses just what doesn't fit. A second is imaging exactly when its crater is found to be tracked,
  sunlit and above the least elevation. Each clip's loss has a finding with its amount, and so does
  what's left aboard.
- *Only tested:* working out the elevation and the sunlight, that pictures are put down to the
  right clip, which second a loss begins in, and when sending finished.

**Nothing is sent before it's taken, or outside locked-on contact.**
- *Proved:* a second sends only if it and the lock-on seconds before it are all contact. It then
  sends the downlink rate, or all that was aboard if that's less. Pictures that were stored as
  urgent go first, and otherwise they go in the recorder's order. The downlinks' amounts add up to
  all that's sent.
- *Only tested:* that an urgent clip's pictures are stored as urgent, that the recorder's order is
  oldest first, and what each downlink sends of each clip. The tests compare all of this with a slow
  model that keeps each Mbit by itself.

**An added downlink does no harm.**
- *Checked on every call:* the plan is flown and reviewed with the downlink before it's offered.
- *Proved:* one that's offered is within the timeline, and replaces no clip. No second gains Sun or
  loses imaging or contact, and no gap misses more. It lessens the amount that the search goes by.
- *Only tested:* that this is the finding's own amount, that the search finds a downlink when
  there's room, that it saves as much as any that needs neither a detour nor the Moon's shadow, and
  that no shorter one does as well in its gap and at its roll.

**A trim never cuts off a second of contact or imaging.**
- *Checked on every call:* the plan is flown and reviewed with the trim before it's made.
- *Proved:* a trim that passes that check costs no second of contact or imaging, in any clip.
- *Only tested:* where it cuts, that it's offered and made when it should be, and that the button
  goes through the check.

**A clip that's added without a notice has its target in view throughout.**
- *Proved:* any place that the search finds has the target found to be in view in each second. The
  free time that a notice goes by is exactly the seconds with the target in view and no clip.
- *Only tested:* working out what's in view, that the search finds a place when there is one, that a
  tight one has time for both turns, and that the page gives the right notice.

**Clips never overlap, and editing one never loses another.**
- *Proved:* no two clips overlap, and a plan takes any clip that wouldn't. Changing or deleting a
  clip leaves the others as they are.
- *Only tested:* that **Add crater** and **Add downlink** never replace a clip, and that the page
  keeps a clip within the timeline.

What the page draws, the findings that only waste time, dragging, the detour search, the other
remedies and opening an older plan are only tested. The tests export generated plans, and judge the
files by rules/reference.tests, which works out the rotations, the Sun's angle and what the Moon
hides by other formulas. They read the night and the sky map's Moon back by drawing/fills.tests,
which tells the points that a path fills.

## What was decided

The brief leaves these open.

- The keep-out applies even in the Moon's shadow, which is the safer reading. A switch under Mission
  lifts it there.
- The Moon is a ball that doesn't spin, so every lap has the same passes. The craft reaches its rate
  at once, and turns about one axis from each whole second to the next. The Sun check covers that
  sweep. The pictures show only whole seconds, so a briefer graze is red only on the timeline.
- The antenna is at right angles to the camera, and roll counts toward the rate limit. The limit
  holds inside clips too, so a low pass can be too fast to track.
- The craft starts ready for its first clip. It turns as soon as a clip ends, and waits if it's
  early. A turn that outlasts its clip is given up, and the next starts from wherever the craft has
  got to. Its block says how far it got, as in "40° of 120°".
- Only downlink clips count as contact.
- A second that's under the horizon is reported as that, and "Too low" is for the rest of those under
  the least elevation. If the least elevation leaves a pass under 3 minutes, a new clip takes it all.
- A new clip's turns are timed at its roll of 0°. If it needs a tight stretch, and the playhead is
  in one, it takes that from its beginning.
- A trim moves the turns beside its clip. In the rare plan where that would cost contact or imaging,
  as when a turn is given up, the page says so and changes nothing. A clip with no imaging at all,
  such as a dark crater's, keeps each pass that it points for.
- Sending has finished for a clip once all that it stored is sent, even if it lost some. A clip that
  becomes a downlink loses its urgent mark.
- The downlink that a button adds is the one found to save most. It picks its own roll, may have a
  detour, and never relies on the Moon's shadow. At that roll, it's cut to the shortest that saves
  as much and does no harm, whichever end has to be cut. It runs on behind the Moon if no one pass
  will do, and Checks then lists those seconds.
- The sequence's findings list a loss on its clip's row, and what's left aboard on the last row. The
  dialog's preview leaves out the four amounts, as it does the quaternions.
- A turn has at most one detour, which stays with the clip that it leads to. **Add a detour** puts
  its margin from the Sun before fitting the gap, so it can leave the gap too short where a closer
  detour would fit. Checks then lists the missing seconds.
- **Start … s later** moves the whole clip, and shortens it only if the next clip or the timeline's
  end is in the way. So it can move a trimmed clip's end out of view again.
- A turn's block is hollow, and its Rate has three decimals, whenever its switch is on, even if its
  gap is too short. A new clip's turn is ordinary, including one that a button adds. The turn after
  it stays gentle, in the time that's left.
- A plan with faults can be exported, and the sequence lists them. Sun in the camera, a short gap
  and a pass that's too fast bring a warning. The others only waste time or pictures, and don't.
- The sequence gives only a row's two ends. **An Image row is tracked, not interpolated,** since
  interpolating its ends takes a path that wasn't checked. An ordinary turn was checked at the
  limit, and may arrive before its row ends. A gentle one that fits its gap is steady from end to
  end of each row. The file of every second has what was checked.
- A detour is two rows of the sequence, and each lists its own seconds of Sun. A short gap is listed
  once, on the row where the gap ends.
- In the file of every second, a row's flags are for the second that starts there. None starts at
  the last row, so it never has contact, and its Sun flag is for that instant alone.
- Both files keep the quaternions' signs steady. Interpolate a turn's two ends as they're written,
  since for a half turn only their signs say which way round was checked.
- A plan's file is refused if it has a field that the page doesn't know. A setting that's left out
  takes its default.
- The browser keeps only the latest plan. Clearing it or opening another can be undone until a
  reload, or a change in another tab. A browser that's killed can lose a minute of edits.
- A number on the timeline is shown whole or not at all, and every short gap is marked. Zoom in
  or select a block to read one that's hidden. The edge of a timeline that scrolls may pass
  through a number, which the owner accepts.
- A crater's name on the globe moves to keep clear of the other names and craters, and is left out
  if there's no room beside it. It may touch the craft or Earth's marker, which the owner accepts.
- The timeline stretches to its last clip, so shortening the mission hides nothing.
- The craft isn't to scale, and of its cones only the keep-out has a real angle. The Moon's seas and
  small craters are scenery.

## The code

In site/src, rules/ has the model and its claims, drawing/ turns it into SVG paths, state/ has the
plan, the playhead and the selection, and views/ has the markup. Start at rules/flight.stet.

It uses Stet's look, icons, data table, undo, gestures, uploads, dialogs, toasts, tabs, menus,
tooltips and shortcuts. It leaves out three parts that might seem to fit:
- extra/sortable puts rows in order, but a clip is dragged to a time.
- extra/zoomable enlarges a flat picture, but the timeline stretches one way and the globe turns.
- extra/panes keeps one arrangement, but these panels change their order on a small screen.
