import icons { Icon }
import page
import ../rules/clock
import ../state/planner
import ../state/playback { Speed }
import ./add_clip { AddClip }
import ./icon_button { IconButton }
import ./lanes { EarthLane, RateLane, RecorderLane, SunLane, percent }
import ./pointing_lane { PointingLane }

const closest_zoom = 16
const tick_spacings = [60, 120, 300, 600, 900, 1800, 3600, 7200]

var zoom = 1

pub view Timeline() {
  <section class="timeline" aria-label="Timeline">
    <div class="toolbar">
      <Transport/>
      <AddClip/>
      <div class="row end">
        <span class="hint">"Drag a clip to move it, or the ruler to scrub."</span>
        <IconButton
          icon={icons.zoom_out}
          label="Zoom out"
          disabled={@zoom == 1}
          on.click={zoom_out()}
        />
        <IconButton
          icon={icons.zoom_in}
          label="Zoom in"
          disabled={@zoom == closest_zoom}
          on.click={zoom_in()}
        />
      </div>
    </div>
    <LaneNames/>
    <div id="scroller"><Sheet/></div>
  </section>
}

pub fn zoom_in() { @zoom = min(@zoom * 2, closest_zoom) }
pub fn zoom_out() { @zoom = max(@zoom / 2, 1) }

view Transport() {
  <div class="row">
    <button
      class="primary icon"
      aria-label={if playback.is_playing { "Pause" } else { "Play" }}
      on.click={playback.toggle()}
    >
      <Icon name={if playback.is_playing { icons.pause } else { icons.play }}/>
    </button>
    <span class="now" role="timer">{clock.show(playback.second)}</span>
    <div class="segmented" role="group" aria-label="Playback speed">
      for speed in Speed.all {
        <button
          class="small"
          aria-pressed={playback.speed == speed}
          on.click={playback.set_speed(speed)}
        >
          "{speed.times}×"
        </button>
      }
    </div>
  </div>
}

view LaneNames() {
  mission = planner.plan.mission

  <div class="lane-names">
    <div></div>
    <div>"Pointing" <small>"clips and turns"</small></div>
    <div>"Sun angle" <small>"keep-out {mission.keep_out}°"</small></div>
    <div>"Turn rate" <small>"limit {mission.turn_rate}°/s"</small></div>
    <div>"Earth link"</div>
    <div>"Recorder" <small>"{mission.recorder.with_commas()} Mbit"</small></div>
  </div>
}

view Sheet() {
  var is_scrubbing = false

  task follow_playhead {
    restart on playback.second, @zoom

    await next_draw()
    if not @is_scrubbing { reveal_playhead() }
  }

  fn scrub(event: PointerEvent) {
    if @is_scrubbing {
      playback.seek((event.x / event.width * F64(planner.seconds)).round().to_int_clamped())
    }
  }

  <div
    id="sheet"
    style.--zoom={@zoom}
    on.pointerdown={
      @is_scrubbing = event.button == 0
      scrub(event)
    }
    on.pointermove={scrub(event)}
    on.pointerup={@is_scrubbing = false}
    on.pointercancel={@is_scrubbing = false}
  >
    <Ruler/>
    <PointingLane/>
    <SunLane zoom={@zoom}/>
    <RateLane zoom={@zoom}/>
    <EarthLane/>
    <RecorderLane zoom={@zoom}/>
    <div id="playhead" style.left="{percent(playback.second)}%"></div>
  </div>
}

fn reveal_playhead() {
  frame = page.rect("#scroller") else return
  sheet = page.rect("#sheet") else return
  offset = sheet.width * percent(playback.second) / 100.0
  if not (frame.x <= sheet.x + offset <= frame.x + frame.width) {
    Window.scroll("scroller", (offset - frame.width / 2.0).to_int_clamped(), 0)
  }
}

view Ruler() {
  spacing = tick_spacings.first_where(it => it * 12 * @zoom >= planner.seconds) else 7200
  orbit = planner.world.orbit

  <div class="ruler">
    // The sheet takes the pointer, so this slider is for keyboards and screen readers.
    <input
      type="range"
      class="sr-only"
      aria-label="Time"
      aria-valuetext={clock.show(playback.second)}
      min="0"
      max={planner.seconds}
      value={playback.second}
      on.input={playback.seek(value)}
    />
    for tick in 0..planner.seconds.ceil_div(spacing) {
      <span class="tick whole" style.left="{percent(tick * spacing)}%">
        <span>{clock.show(tick * spacing)}</span>
      </span>
    }
    for lap in 0..planner.seconds.ceil_div(orbit.period.ceil().to_int_clamped()) {
      <span class="lap whole" style.left="{percent(orbit.second_after(F64(lap)))}%">
        <span>"Orbit {lap + 1}"</span>
      </span>
    }
  </div>
}
