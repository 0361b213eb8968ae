// The maker's panel, where the player chooses what to place.
import browser
import icons { Icon }
import widgets/shortcuts { KeyCaps }
import ./art/samples { draw_sample }
import ./blueprint { Shape }
import ./changes { Tool }
import ./making
import ./wording

const tools: List<Tool> =
  [Tool.place_her] + Shape.all.map(shape => Tool.place(shape)) + [Tool.take_out]

pub view Toolbox() {
  <section class="panel" aria-label="What's in the room">
    <div class="message">
      <h3>{wording.name_tool(making.tool)}</h3>
      <p class="wide-only">{wording.advise_tool(making.tool)}</p>
    </div>
    <div class="choices pieces" role="radiogroup" aria-label="What to place" on.keydown={keep_arrows(event)}>
      for index, tool in tools key index { <ToolChoice tool={tool}/> }
    </div>
    <p class="keys for-mouse wide-only">
      <KeyCaps keys="tab"/> " and the arrows to choose, " <KeyCaps keys="enter"/> " to place"
    </p>
  </section>
}

// Among the choices, the arrows choose. Anywhere else, they go to the room.
fn keep_arrows(event: KeyEvent) {
  if event.key.starts_with("Arrow") { event.stop_propagation() }
}

view ToolChoice(tool: Tool) {
  var canvas: HTMLCanvasElement? = none
  live toy = making.design.toy

  task paint {
    run while @canvas is not none
    restart on @toy

    pen = @canvas?.get_context("2d") else return
    draw_sample(pen, tool, @toy)
  }

  <label>
    <input
      type="radio"
      name="tool"
      aria-label={wording.name_tool(tool)}
      data-tip={wording.name_tool(tool)}
      checked={making.tool == tool}
      on.change={making.choose(tool)}
    />
    if tool == :take_out {
      <Icon name={icons.eraser}/>
    } else {
      <canvas width="160" height="160" aria-hidden="true" on.mount={@canvas = element}></canvas>
    }
  </label>
}
