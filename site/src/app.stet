// The page: a canvas that fills the window, with the controls and the gauges over it.
import browser
import gpu
import site
import widgets/toasts
import ./page/board
import ./page/dock { Dock }
import ./page/forecast_card { ForecastCard }
import ./page/keys
import ./page/order_card { OrderCard }
import ./page/pointer
import ./page/roll_trace { RollTrace }
import ./page/water_tally { WaterTally }
import ./page/wet_label { LimitLabel, WetLabel }
import ./page/yard
import ./physics/launch { Launch }
import ./rules/ledger { Ledger }
import ./rules/order_book { OrderBook }
import ./rules/saved_work
import ./rules/stars
import ./world { World }

const config = site.Config { wasm: ["site/src/physics/launch"] }

// A trial gets its readings from World.step alone, whose own claims say where they come from.
claim never uses OrderBook.record except [World.step]

// Only Launch.step works the pump, and its own claims say how often.
claim never uses Ledger.pump_out except [Launch.step]

// A launch is only ranked beside the best that's saved, which may be another tab's.
claim never uses OrderBook.rank_launch except [saved_work.save_best]

// A tick or a best from an earlier visit has been through these, whose own claims say what's kept.
claim never uses Storage.set except [saved_work.save, saved_work.save_best, saved_work.load]
claim never uses OrderBook.new except [saved_work.load]

var screen: HTMLCanvasElement? = none
var has_gpu: Bool? = none

// A browser may take its GPU away, as after a long sleep, and then have none for a while.
task find_gpu {
  loop {
    @has_gpu = await gpu.start()
    if @has_gpu == true {
      await gpu.lost()
      @has_gpu = none
    }

    await sleep(2s)
  }
}

task play {
  run while @has_gpu == true and @screen is some(canvas)

  await yard.run(canvas)
}

view Page() {
  <main class="dark" class.launched={yard.is_launched} on.keydown={keys.press(event)}>
    <canvas
      role="img"
      aria-label="A ship in cross section, at a slipway on a narrow river"
      class.drawing={board.tool is not none}
      on.mount={@screen = element}
      on.pointerdown={pointer.press(event)}
      on.pointermove={pointer.move(event)}
      on.pointerup={pointer.release(event)}
      on.pointercancel={pointer.cancel(event)}
    ></canvas>
    if @has_gpu == false {
      <p class="panel">"This page needs WebGPU."</p>
    } else {
      <OrderCard/>
      if yard.trial is some(trial) {
        <RollTrace
          trial={trial}
          earlier={yard.earlier}
          star_limit={stars.limit_on(yard.order, :roll)}
        />
      }
      if board.tool is not none { <ForecastCard forecast={board.worksheet.forecast}/> }
      <WaterTally tally={yard.tally}/>
      <LimitLabel order={yard.order} camera={yard.camera}/>
      if yard.wet_height > 0 {
        <WetLabel height={yard.wet_height} camera={yard.camera}/>
      }
      <Dock/>
    }
    <toasts.ToastList/>
  </main>
}
