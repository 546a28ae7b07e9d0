# Lunar Orbiter Pointing Timeline

This page is for sketching where a Moon probe points. You place clips that aim its camera at craters
or its antenna at Earth. The page fills the gaps with rate-limited turns, checks every second for
sunlight in the camera, and shows which pictures get home. You then export the pointing sequence.

It runs in the browser, with no server. It's written in Stet, whose pages are experimental, and has
only been tried in Chromium.

## Try it

Run `stet run --watch`, and open http://127.0.0.1:8080. A first visit shows a sample, with four
findings under **Checks**. To get it back later, choose **Plan** and **Load the sample**.

1. Press **Start 244 s later**, which gives the turn to the first downlink the time that it lacks.
2. Press **Trim to what's in view**, which ends that downlink as Earth goes behind the Moon.
3. Press **Add a detour**, which takes the turn to Clavius around the Sun.
4. Open **Mission**, set **Orbits** to 3, and press Enter. That leaves time for one more downlink.
5. Open **Checks** and press **Add a downlink**. Open **Checks** again, and all checks pass.
6. Press **Export** and then **Download sequence (CSV)**. The file has a heading and 20 rows.

| Total         | At first              | Once mended           |
|---------------|-----------------------|-----------------------|
| Sun in camera | 339 s                 | 0 s                   |
| Missing       | 244 s                 | 0 s                   |
| Imaging       | 81 min 40 s           | 81 min 40 s           |
| Contact       | 36 min 13 s           | 47 min 33 s           |
| Gets home     | 36,000 of 49,000 Mbit | 49,000 of 49,000 Mbit |

For a plan of your own, set the orbit, the craft's limits and the Sun's and Earth's directions under
**Mission**, and press **Add crater** or **Add downlink**. Drag a clip to move it, or its edge to
trim it. Select a clip or a turn to see and edit its **Details**. Drag along the ruler or press Play
to watch the craft and its cones, and press **Ride along** to get close. **Help** lists the keys.

## The rules, and how they're checked

Each subject has its rules, and then says what's proved for every plan and what's only tested.
Anything that isn't called proved is only tested. The proofs stop at the trigonometry, so it's only
tested that an attitude really aims at its target, and that angles, sunlight and what the Moon hides
are worked out rightly. They also stop at the values that are handed to the page or written to a
file, and say nothing of a call that panics or never ends.

### Clips

The timeline stretches to its last clip, so shortening the mission hides nothing.

**Add crater** and **Add downlink** put a clip of up to 900 s in the next free stretch that has its
target in view, or else in an earlier one. They make these tries, in order:

1. They look for a stretch of 3 minutes, with time for a turn of 120° on each side. If the least
   elevation leaves a pass shorter than that, the clip takes all of it.
2. They take any stretch that has time for the clip's own two turns at its roll of 0°, however
   brief. If the playhead is in such a stretch, they take it from its beginning.
3. They put the clip by the playhead, if there's room. A notice says whether the target isn't in
   view in any free time, or the turns don't fit.

*It's proved* that no two clips overlap, that a plan takes any clip that wouldn't, and that changing
or deleting a clip leaves the others as they are. The first two tries have the target in view
throughout, and the third is right about whether it's in view in any free second.

*It's only tested* that a place is found when there is one, that the second try has time for both
turns, and that a new clip replaces no other. The page's notices, and its keeping a clip within the
timeline, are only tested too.

### Turns

A turn is never drawn faster than the craft's limit. The craft starts ready for its first clip. It
turns at the limit as soon as a clip ends, and waits if it's early. It reaches its rate at once, and
turns about one axis from each whole second to the next. The antenna is at right angles to the
camera, and roll counts toward the limit. The limit holds inside clips too, so a low pass can be too
fast to track.

If a gap is too short, the turn runs on into the next clip, and shows the missing seconds. A turn
that outlasts its clip is given up, and the next starts from wherever the craft has got to. Its
block says how far it got, as in "40° of 120°". **Start … s later** moves the whole clip, and
shortens it only if the next clip or the timeline's end is in the way. So it can move a trimmed
clip's end out of view again.

*It's checked on every call* that no second's rotation is over the limit by more than a millionth of
a degree, and the code panics if one is. The pictures, the checks and the exports all read one list
of attitudes, with one for each second.

*It's proved* that nothing gets into that list without the check, and that the limit is the
mission's. Each clip but the first has a turn, which starts from where the craft is as the clip
before it ends. Each leg needs the fewest whole seconds that the limit allows. A gap would be long
enough with its missing seconds added, and not with any fewer. Each short gap has a finding with
those seconds, no other gap has one, and the Missing total is their sum.

*It's only tested* that the check has the right formula and never trips, that a turn lasts as long
as its legs need and ends on target, and that the page draws the list and shows the missing seconds.

### Gentle turns

**Gentle**, under a turn's Details, spares the reaction wheels. The turn takes the same path at one
steady rate, with no hold, and no clip's attitudes change. Any Sun on that path is in the camera for
longer, and at other times. If the gap is too short, the turn is flown as an ordinary one, and if
there's no rotation to make, it's a hold.

The switch is off for every new clip. It stays with the clip that the turn leads to, and the rate
follows when either clip is moved or trimmed, or another is added between them. Whenever it's on,
even in a short gap, the turn's block is hollow and covers the time that it takes. Rate then gives
the rate that's flown, or the faster leg's, to three decimals. Needs, Gap and Spare read as they
would with the switch off.

*It's proved* that a gentle turn with a rotation to make and no missing seconds runs from the end of
one clip to the start of the next. Any other turn lasts for the seconds under Needs, unless it's
given up. A detour's legs share the gap by their angles, to within a second, and neither has to
break the limit. From the same starting attitude, the switch changes neither where the legs lead,
nor Needs or Missing.

*It's only tested* that each leg is flown steadily, in its share and along the ordinary path, and
that no attitude outside the gap changes.

### The Sun and detours

The Sun check covers clips, turns and holds alike, including the sweep between whole seconds. The
keep-out applies even in the Moon's shadow, unless you lift it there under Mission.

A turn has at most one detour, which stays with the clip that it leads to. **Add a detour** finds a
safe one. It puts its margin from the Sun before fitting the gap, so it can leave the gap too short
where a closer detour would fit. To choose your own, select the turn, and press **Type in a detour**
or drag on the round map. That map is the whole sky, with the Sun in the middle.

*It's proved* that every second of the timeline is checked. One is flagged exactly when the camera's
closest angle in it is inside the keep-out, unless it begins and ends in a shadow where you've
lifted that. One that begins or ends with the Sun in the camera is always flagged. The Sun total and
the findings each add up to the flagged seconds.

*It's only tested* that the closest angle between two seconds is found, and that a detour is safe.

### Contact and imaging

A second is contact if it's in a downlink, after that clip's missing seconds, and Earth isn't behind
the Moon at any instant of it. A second is imaging if, for all of it, its crater is sunlit and
tracked, and sees the craft above the least elevation. One that's under the horizon is reported as
that, and "Too low" is for the rest of those under the least elevation. The Moon is a ball that
doesn't spin, so every lap has the same passes.

*It's proved* that just those seconds count, by what's found to be hidden, sunlit and high enough.
No second of contact begins or ends with Earth hidden or is in a turn, and the total counts each
once.

*It's only tested* that a dip behind the Moon within one second is found, that the antenna has
reached Earth when contact begins, and that the wasted seconds are reported.

### Trimming to what's in view

**Trim to what's in view** cuts only a clip's two ends, and keeps every pass that has contact or
imaging. A clip with none, such as a dark crater's, keeps each pass that it points for. If all
that's hidden lies between such passes, the finding has no trim, and says that the clip spans more
than one pass. A trim moves the turns beside its clip. In the rare plan where that would cost
contact or imaging, the page says so and changes nothing.

*It's checked on every call,* by flying and reviewing the plan with the trim before it's made.
*It's proved* that a trim that passes costs no second of contact or imaging, in any clip. *It's only
tested* where it cuts, that it's offered and made when it should be, and that the button goes
through the check.

### Getting the pictures home

The recorder starts empty. Each second of imaging takes the camera rate, even with the Sun in the
camera. What fits is stored, the rest is lost, and nothing is overwritten. The first lock-on seconds
of each unbroken stretch of contact send nothing, but count as contact. Each later second sends the
downlink rate, or all that was aboard if that's less. Urgent pictures go first, and otherwise the
oldest.

A clip's Details say what became of its pictures, and can mark them urgent. It loses that mark if it
becomes a downlink. Its sending has finished once all that it stored is sent, even if it lost some.

*It's proved* that each second takes, loses and sends just those amounts, so nothing is sent before
it's taken or outside locked-on contact. At every second, in all and for each clip, what's been
taken is exactly what's lost, sent and aboard, and the recorder is never overfull or below empty.
The clips' amounts add up to the whole, and the downlinks' to all that's sent. Pictures that were
stored as urgent go first, and the rest in the recorder's order. Each clip's loss has a finding with
its amount, and so does what's left aboard.

*It's only tested* that pictures are stored oldest first, under the right clip and with its urgent
mark. The second that a loss begins in, what each downlink sends of each clip, and when sending
finished are only tested too.

### Adding a downlink to save pictures

Each loss, and what's left aboard, has the button **Add a downlink**. It adds the one downlink
that's found to save most of that amount, or else says that none was found and changes nothing. The
downlink picks its own roll, may have a detour, and never relies on the Moon's shadow. At that roll,
it's cut at either end to the shortest that saves as much and does no harm. It runs on behind the
Moon if no one pass will do, and Checks then lists those seconds.

*It's checked on every call,* by flying and reviewing the plan with the downlink before it's added.

*It's proved* that it's within the timeline, changes no other clip, and lessens the amount that the
search goes by. It does no harm: no second gains Sun or loses imaging or contact, and no gap misses
more.

*It's only tested* that this is the finding's own amount, that a downlink is found when there's
room, that it saves as much as any that needs neither a detour nor the Moon's shadow, and that no
shorter one does as well in its gap and at its roll.

### Exporting

Any plan can be exported, as a sequence of steps that lists its findings, or as a file of every
second. Both are CSV. Their quaternions turn the craft's axes (camera +z, antenna +x) into the
Moon's (x through 0°N 0°E, z north). Their last columns are in Mbit, and aboard_mbit is at the end
of a step, or at a second's own instant. The dialog's preview leaves out those amounts and the
quaternions.

The sequence gives only a row's two ends, and the file of every second has what was checked.
- **An Image row is tracked, not interpolated,** since interpolating takes a path that wasn't
  checked.
- Interpolate a turn's ends as they're written. Both files keep the quaternions' signs steady, and
  for a half turn only the signs say which way round was checked.
- An ordinary turn was checked at the limit, and may arrive before its row ends. A gentle one that
  fits its gap is steady from end to end of each row.
- A detour is two rows, and each lists its own seconds of Sun. A short gap is listed once, on the
  row where the gap ends. A loss is on its clip's row, and what's left aboard is on the last.
- In the file of every second, a row's flags are for the second that starts there. None starts at
  the last row, so it never has contact, and its Sun flag is for that instant alone.

*It's proved* that the verdict is a warning exactly when a second has Sun in the camera, a gap is
too short, or the craft falls behind a crater, even one that's out of view. The other findings only
waste time or pictures. With no warning, every crater is tracked at each whole second of its clip.
The file of every second has a row for each, with its own Sun angle, flags and amount aboard. The
sequence's rows cover each second once. Each has its own seconds of contact and its own Mbit, and
lists any seconds of Sun that it has.

*It's only tested* that the dialog shows the verdict, that the rows are written as CSV, and that the
signs are steady. In the sequence, so are the steps' names, the closest angle, the other findings,
and that a clear row lists no Sun.

### Saving

The browser keeps only the latest plan, and one that's killed can lose a minute of edits. **Plan**
saves it to a file, opens one or clears the timeline. Clearing or opening can be undone until a
reload, or a change in another tab.

A file is refused if it has a field that the page doesn't know, and a setting that's left out takes
its default. **Older plans still open, and export as they did.** One from before the recorder keeps
its attitudes, its four totals and its verdict. One from before gentle turns has none, and exports
exactly as it did. All of this is only tested, and the older plans on one saved file each.

### What's drawn

The pictures show only whole seconds, so a briefer graze of the Sun is red only on the timeline. The
craft isn't to scale, and of its cones only the keep-out has a real angle. The Moon's seas and small
craters are scenery.

A number on the timeline is shown whole or not at all, and every short gap is marked. Zoom in or
select a block to read one that's hidden. A crater's name on the globe moves to keep clear of the
other names and craters, and is left out if there's no room beside it. The owner accepts that a name
may touch the craft or Earth's marker, and that a scrolled timeline's edge may cut through a number.
All of this is only tested.

## The code

    stet test       # runs the tests
    stet prove      # proves the claims
    stet release    # writes the site to site/dist

In site/src, rules/ has the model and its claims, drawing/ turns it into SVG paths, state/ has the
plan, the playhead and the selection, and views/ has the markup. In rules/, read flight.stet, which
flies a plan, and then review.stet, which checks the flight. promises.stet follows the main proofs
from a plan to its verdict. openings.stet places a new clip, and remedies.stet chooses each
finding's button and says where its code is.

The spec functions and the slow models look like copies of the code that they check, and have to
stay apart from it. rules/reference.tests works out rotations, the Sun's angle and what the Moon
hides by other formulas, and judges the exports of generated plans. The model in
rules/recorder.tests keeps each Mbit by itself, and drawing/fills.tests tells what a path fills.

The page uses Stet's look, icons, data table, undo, gestures, uploads, dialogs, toasts, tabs, menus,
tooltips and shortcuts. It leaves out three parts that might seem to fit:
- extra/sortable puts rows in order, but a clip is dragged to a time.
- extra/zoomable enlarges a flat picture, but the timeline stretches one way and the globe turns.
- extra/panes keeps one arrangement, but these panels change their order on a small screen.
