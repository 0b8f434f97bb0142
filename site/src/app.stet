// The page: it keeps the world running, and draws it on each frame.
import browser
import gpu
import graphics
import extra/zoomable/buttons
import widgets/tooltips
import ./card { Card }
import ./commands
import ./controls
import ./help { Help }
import ./report { Report }
import ./summary { Summary }
import ./toolbar { Toolbar }
import ./woodland { Woodland }
import ./world { World }

// A larger canvas would cost a laptop's GPU more than it would show.
const most_pixels = 3_000_000

// Figures that changed at every frame couldn't be read. This is in milliseconds.
const between_reports = 300.0

var screen: HTMLCanvasElement? = none
var has_gpu: Bool? = none
var report: Report? = none

// A browser may take its GPU away, as after a long sleep, and then have none for a while.
task find_gpu {
  loop {
    @has_gpu = await gpu.start()
    if @has_gpu == true {
      await gpu.lost()
      @has_gpu = none
    }

    await sleep(2s)
  }
}

// The world keeps nothing on the GPU between frames, so it only has to wait while that's away.
task play {
  run while @screen is some(canvas)

  var last_frame = await Window.next_frame()
  var report_due = last_frame
  var world = World(Woodland(1), F64(canvas.client_width), F64(canvas.client_height))
  loop {
    now = await Window.next_frame()
    seconds = (now - last_frame) / 1000
    last_frame = now
    if @has_gpu != true { continue }

    graphics.resize_to_display(canvas, most_pixels)
    world.resize(F64(canvas.client_width), F64(canvas.client_height), F64(canvas.width))
    for input in controls.take_input() {
      world.obey(input)

      // The card answers at once, or its count would be partway down before it was seen.
      if input is :offer_ants { report_due = now }
    }

    world.advance(seconds, pace: commands.pace)
    world.draw(canvas, commands.shows_records)
    if now >= report_due {
      (@report, report_due) = (Report(world), now + between_reports)
    }
  }
}

view Page() {
  <main class="dark" on.keydown={commands.press(event)} on.keyup={commands.release(event)}>
    <canvas
      role="img"
      aria-label="A woodland floor from above. Elephant shrews run along pale loops that they keep clear of copper leaves."
      class={controls.mode.name}
      on.mount={@screen = element}
      on.pointerdown={controls.press(event)}
      on.pointermove={controls.move(event)}
      on.pointerup={controls.lift(event)}
      on.pointercancel={controls.cancel(event)}
      on.wheel={controls.scroll(event)}
      on.contextmenu.prevent={}
    ></canvas>
    if @report is some(report) {
      <div class="panels" class.keep-high={report.is_watched_low}>
        <Summary report={report} shows_records={commands.shows_records}/>
        if report.watched is some(portrait) {
          <Card
            portrait={portrait}
            on.offer={commands.run(:offer_ants)}
            on.close={controls.send(:stop_watching)}
          />
        }
      </div>
      <div class="zoom">
        <buttons.Buttons
          can_zoom_in={report.can_zoom_in}
          can_zoom_out={report.can_zoom_out}
          on.zoom={controls.send(:zoom(value))}
        />
      </div>
    }
    <Toolbar/>
    <tooltips.Tooltips/>
    if commands.shows_help { <Help on.close={commands.run(:help)}/> }
    if @has_gpu == false {
      <p class="panel notice" role="alert">"This page needs a browser that has WebGPU."</p>
    }
  </main>
}
