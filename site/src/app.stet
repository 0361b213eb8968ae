import browser
import ./art/picture { draw_picture }
import ./frame { Frame }
import ./levels { levels }

fn paint(canvas: HTMLCanvasElement, index: Int) {
  pen = canvas.get_context("2d") else return
  draw_picture(pen, levels[index], Frame.still(levels[index].start()))
}

view Page() {
  <main class="dark">
    <h1>"Dizzy After Cartwheels"</h1>
    for index, level in levels key index {
      <canvas
        width="400"
        height="400"
        role="img"
        aria-label={level.name}
        on.mount={paint(element, index)}
      ></canvas>
    }
  </main>
}
