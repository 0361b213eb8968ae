// A small, still picture of a room.
import browser
import ./art/picture { draw_picture }
import ./frame { Frame }
import ./levels { Level }

pub view Snapshot(level: Level, frame: Frame) {
  var canvas: HTMLCanvasElement? = none

  task paint {
    run while @canvas is not none
    restart on level, frame

    pen = @canvas?.get_context("2d") else return
    draw_picture(pen, level, frame)
  }

  <canvas width="480" height="480" aria-hidden="true" on.mount={@canvas = element}></canvas>
}
