// Small, still pictures.
import browser
import ./art/picture { draw_picture }
import ./art/shapes { Pen }
import ./frame { Frame }
import ./levels { Decor }

pub view Snapshot(decor: Decor, frame: Frame) {
  <Still pixels={480} subject={(decor, copy frame)} on.paint={draw_picture(value, decor, frame)}/>
}

// A square canvas, which is painted as it appears and whenever its subject changes.
pub view Still<T: Copy + Owned + Equal>(pixels: Int, subject: T, on.paint: Pen) {
  var canvas: HTMLCanvasElement? = none

  task paint {
    run while @canvas is not none
    restart on subject

    on.paint(@canvas?.get_context("2d") else return)
  }

  <canvas width={pixels} height={pixels} aria-hidden="true" on.mount={@canvas = element}></canvas>
}
