# Reviews

## 2027-01-08, at f1faf1f

Two bugs were found, both in where a button puts a new clip. Nothing broke the rate limit, missed
the Sun or miscounted contact.

### Bugs

**1. Add crater says that no free stretch has the crater in view, when one does.**
- *Input:* on a first visit, press **Add crater** and choose Tycho.
- *Right answer:* a clip that sees Tycho. README.md promises "the next free stretch that has its
  target in view". Tycho rises at 2:02:51, and the timeline is free until 2:06:40. Typed in by hand,
  a clip of 200 s at 2:03:00 takes 2,000 Mbit, and has no short gap on either side.
- *What it did:* it said "No free stretch has Tycho in view", and put the clip at 1:05:00. There it
  takes 0 Mbit, is below the horizon, and has a gap that's too short by 658 s.
- *Also:* clear the timeline, set the altitude to 270 km, and add Posidonius. The same notice comes
  on an empty timeline, while the lane shows it in view from 0:16:18 to 0:18:11. The clip is below
  the horizon for 809 of its 900 s.

**2. Before a gentle turn, Add a downlink can take two hours where nine minutes would do.**
- *Input:* in the sample, delete Copernicus and the second downlink. Set the keep-out to 55°, which
  puts the Sun in the camera as Clavius starts, and make the turn to Clavius gentle. Press **Add a
  downlink** under "Left aboard".
- *Right answer:* about 530 s, since README.md says that it's "cut to the shortest that does" save
  most, and runs on behind the Moon only "if one pass isn't enough". By hand, 530 s from 4:31:42 at
  the same roll gets the same 24,000 Mbit home, with the same Sun, imaging and missing seconds. With
  Gentle off, the button's own downlink is 530 s too.
- *What it did:* it added 7,832 s, from 2:30:00 to 4:40:32, with a new finding of "Earth behind the
  Moon for 2604 s". That left the gentle turn 168 s, which is all that it needs at the limit.

### For the owner to decide

The first two are gaps that README.md names. Each of these was seen.

- **Should a cleared or replaced plan outlast a reload?** Press **Clear the timeline**, and the
  notice says "Undo brings back the plan that you had". After a reload, Undo is off and the plan is
  gone, unless it was saved to a file.
- **Should opening a file say which settings took their defaults?** One with no `keep_out` opens at
  35° without a word, and is then checked against that. Only a file that's edited by hand lacks it.
- **Should Add a detour say when it makes the gap too short?** Move the sample's second downlink to
  4:08:20, with a length of 1440 s, and add the detour. The Sun goes, but Clavius now misses 38 s.
  Checks lists that, and Export warns.

### What was tried

All on the released page in Chromium, but for the searches, which ran in `stet eval`.

- **Both exports of 154 random plans,** each with its gentle turns on and off, against separate
  geometry. They had half turns, right-angled ties, clips of one second, detours and short gaps. The
  rate, the Sun within each second, contact, tracking, the amount aboard, each turn's path between
  its row's ends, and the attitudes in clips all agreed.
- **Add a downlink on about 1,000 variations of the sample.** None did harm. On 500 of them, random
  rival downlinks never saved more.
- **Interpolating an Image row,** which README.md warns against. Over a whole pass of each sunlit
  crater, with the Sun at 36 longitudes, it never met the Sun in a plan that had no warning.
- **Files** that were cut short, or had overlapping clips, a repeated id or field, a misspelled
  field, or a number out of range. All were refused. A damaged plan in the browser was reported.
- **Editing:** odd entries in the fields, double clicks on the remedies, Escape in a drag, keys in a
  dialog, Undo and Redo, a reload, two tabs and a phone's width.
- **The longest mission, with 192 clips.** It opens in under 2.5 s, and a downlink's search or an
  export takes at most about 1.5 s.

## 2027-01-08, a second review, at 3744137

This looked where the first didn't: at the pictures, the other remedies, touch, and long runs of
edits. Two small bugs were found, both in a picture. No total or check was wrong, and no edit was
lost. The code hasn't changed since the first review, so its two bugs are still open.

### Bugs

**1. The globe can draw the Moon's night on its sunlit side.**
- *Input:* in the sample, under Mission, set the Sun's latitude to 0 and its longitude to 126. Leave
  the view as it opens, on **Whole orbit**.
- *Right answer:* the right half is lit, since it faces the Sun's marker, and the left half is dark.
  That's how it's drawn at 125 and at 127.
- *What it did:* it drew the night on the right half. The left half looks the brighter one, though
  it has all four of the craters that Checks lists as "Crater in darkness".

**2. For a second at a time, the sky map swaps the Moon and the sky.**
- *Input:* in the sample, set the Sun's longitude to 10, and go to 2:20:28. The keys `,` and `.` step
  by a second.
- *Right answer:* the Moon is at the upper left, round the camera, and clear of the Sun and Earth.
  The camera is on Tycho, the craft is in sunlight, and the readout says that Earth is "In view".
- *What it did:* it shaded all of the sky except the Moon. So the Sun and Earth look hidden, and the
  camera seems to point at empty space. The seconds before and after don't do that.
- *Also:* it happens at some second for 12 of the 20 longitudes from -60 to 35, in steps of 5. One is
  30, at 2:30:26. It wasn't seen at the sample's own 55.

### For the owner to decide

Each of these was seen, and one Undo takes it back.

- **Should "Trim to what's in view" throw away time that is in view?** In the sample, set 3 orbits
  and a downlink rate of 5, and press **Add a downlink** under "Left aboard". It adds one over two
  passes, and its Details offer the trim. That keeps only the longer pass, with no notice, so 2,399 s
  of contact go, and what gets home falls from 40,565 to 28,720 Mbit. A test asks for the longest
  part, but neither README.md nor Help says so.
- **Should Add a detour prefer one that fits the gap?** This adds to the first review's question.
  Move the sample's second downlink to 4:08:20, with a length of 1410 s. The button's detour misses
  15 s, and keeps 39.9° from the Sun. One typed in at 40° and 70° has 14 s to spare, and keeps 36.4°,
  which is still outside the keep-out.
- **Should "Start … s later" keep the clip's end where it is?** In the sample, press **Trim to what's
  in view** and then **Start 244 s later**. The downlink's end goes back behind the Moon for 244 s,
  and has to be trimmed again.
- **Should a swipe on the sky map scroll a phone's page?** With a turn selected, it sets that turn's
  detour instead, and the map is nearly as wide as the screen.

### What was tried

All on the released page in Chromium, but for the searches and the random remedies, which ran in
`stet eval`.

- **The Moon's night and its outline on the sky map,** against separate geometry, for 120 missions.
  **Ride along** was right at each of about 200 seconds, for four places of the Sun.
- **2,400 random actions** with the mouse and keys, including Delete, Undo and zooming in mid-drag.
  Nothing panicked. After each 60, Undo led back to the sample, Redo to the same plan, and a reload
  showed the same timeline and totals.
- **Labels** on 60 crowded plans, from 320 to 1920 pixels wide, at every zoom. No number on the
  timeline was cut or overlapped, and no crater's name touched another name or crater.
- **Add a detour on 4,000 plans with random orbits,** of which about 650 had a turn through the Sun
  with both ends clear. It always found a detour. In two, it made the gap too short where a safe one
  fits.
- **Add a downlink on about 1,500 such plans,** against rivals in every gap at 12 rolls. None saved
  more. One downlink was twice as long as it needed to be, in a plan with a gentle turn, which looks
  like the first review's second bug.
- **The sample's four remedies in all 24 orders,** with two orbits and with three. The totals always
  ended the same. On 1,500 random plans, a later start or a roll sometimes brought more Sun or more
  missing seconds, which Checks lists.
- **Also:** dragging by touch, two fingers on two clips, fractions in Mission's fields, a clip that
  ends at 24:00:00, and Back to the page after another tab had changed the plan.
