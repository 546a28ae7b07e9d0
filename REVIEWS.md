# Reviews

## 2027-01-08, at f1faf1f

Two bugs were found, both in where a button puts a new clip. Nothing broke the rate limit, missed
the Sun or miscounted contact.

### Bugs

**1. Add crater says that no free stretch has the crater in view, when one does.**
- *Input:* on a first visit, press **Add crater** and choose Tycho.
- *Right answer:* a clip that sees Tycho. README.md promises "the next free stretch that has its
  target in view". Tycho rises at 2:02:51, and the timeline is free until 2:06:40. Typed in by hand,
  a clip of 200 s at 2:03:00 takes 2,000 Mbit, and has no short gap on either side.
- *What it did:* it said "No free stretch has Tycho in view", and put the clip at 1:05:00. There it
  takes 0 Mbit, is below the horizon, and has a gap that's too short by 658 s.
- *Also:* clear the timeline, set the altitude to 270 km, and add Posidonius. The same notice comes
  on an empty timeline, while the lane shows it in view from 0:16:18 to 0:18:11. The clip is below
  the horizon for 809 of its 900 s.

**2. Before a gentle turn, Add a downlink can take two hours where nine minutes would do.**
- *Input:* in the sample, delete Copernicus and the second downlink. Set the keep-out to 55°, which
  puts the Sun in the camera as Clavius starts, and make the turn to Clavius gentle. Press **Add a
  downlink** under "Left aboard".
- *Right answer:* about 530 s, since README.md says that it's "cut to the shortest that does" save
  most, and runs on behind the Moon only "if one pass isn't enough". By hand, 530 s from 4:31:42 at
  the same roll gets the same 24,000 Mbit home, with the same Sun, imaging and missing seconds. With
  Gentle off, the button's own downlink is 530 s too.
- *What it did:* it added 7,832 s, from 2:30:00 to 4:40:32, with a new finding of "Earth behind the
  Moon for 2604 s". That left the gentle turn 168 s, which is all that it needs at the limit.

### For the owner to decide

The first two are gaps that README.md names. Each of these was seen.

- **Should a cleared or replaced plan outlast a reload?** Press **Clear the timeline**, and the
  notice says "Undo brings back the plan that you had". After a reload, Undo is off and the plan is
  gone, unless it was saved to a file.
- **Should opening a file say which settings took their defaults?** One with no `keep_out` opens at
  35° without a word, and is then checked against that. Only a file that's edited by hand lacks it.
- **Should Add a detour say when it makes the gap too short?** Move the sample's second downlink to
  4:08:20, with a length of 1440 s, and add the detour. The Sun goes, but Clavius now misses 38 s.
  Checks lists that, and Export warns.

### What was tried

All on the released page in Chromium, but for the searches, which ran in `stet eval`.

- **Both exports of 154 random plans,** each with its gentle turns on and off, against separate
  geometry. They had half turns, right-angled ties, clips of one second, detours and short gaps. The
  rate, the Sun within each second, contact, tracking, the amount aboard, each turn's path between
  its row's ends, and the attitudes in clips all agreed.
- **Add a downlink on about 1,000 variations of the sample.** None did harm. On 500 of them, random
  rival downlinks never saved more.
- **Interpolating an Image row,** which README.md warns against. Over a whole pass of each sunlit
  crater, with the Sun at 36 longitudes, it never met the Sun in a plan that had no warning.
- **Files** that were cut short, or had overlapping clips, a repeated id or field, a misspelled
  field, or a number out of range. All were refused. A damaged plan in the browser was reported.
- **Editing:** odd entries in the fields, double clicks on the remedies, Escape in a drag, keys in a
  dialog, Undo and Redo, a reload, two tabs and a phone's width.
- **The longest mission, with 192 clips.** It opens in under 2.5 s, and a downlink's search or an
  export takes at most about 1.5 s.
