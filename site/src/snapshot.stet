// A small, still picture of a room.
import browser
import ./art/picture { draw_picture }
import ./frame { Frame }
import ./levels { Decor }

pub view Snapshot(decor: Decor, frame: Frame) {
  var canvas: HTMLCanvasElement? = none

  task paint {
    run while @canvas is not none
    restart on decor, frame

    pen = @canvas?.get_context("2d") else return
    draw_picture(pen, decor, frame)
  }

  <canvas width="480" height="480" aria-hidden="true" on.mount={@canvas = element}></canvas>
}
