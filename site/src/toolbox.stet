// The maker's panel, where the player chooses what to place, and the toy.
import icons { Icon }
import widgets/shortcuts { KeyCaps }
import ./aiming
import ./art/samples { draw_sample, draw_toy_sample }
import ./blueprint { Shape }
import ./changes { Tool }
import ./levels { Toy }
import ./making
import ./scouting
import ./snapshot { Still }
import ./wording

const sample_pixels = 160

const tools: List<Tool> =
  [Tool.place_her] + Shape.all.map(shape => Tool.place(shape)) + [Tool.take_out]

pub view Toolbox() {
  <section class="panel" aria-label="What's in the room">
    <div class="message">
      <h3>{wording.name_tool(aiming.tool)}</h3>
      if scouting.is_busy { <small class="trying">"Trying each square…"</small> }
      <p class="wide-only">{wording.advise_tool(aiming.tool)}</p>
    </div>
    <div
      class="choices pieces"
      role="radiogroup"
      aria-label="What to place"
      on.keydown={keep_arrows(event)}
    >
      for index, tool in tools key index { <ToolChoice tool={tool}/> }
    </div>
    <h3>"The toy: {making.design.toy.name}"</h3>
    <div
      class="choices toys"
      role="radiogroup"
      aria-label="The toy"
      on.keydown={keep_arrows(event)}
    >
      for toy in Toy.all { <ToyChoice toy={toy}/> }
    </div>
    <p class="keys for-mouse wide-only">
      <KeyCaps keys="tab"/> " and the arrows to choose, " <KeyCaps keys="enter"/> " to place"
    </p>
  </section>
}

// Among the choices, the arrows choose. Anywhere else, they go to the room.
fn keep_arrows(event: KeyEvent) {
  if event.key.starts_with("Arrow") { event.stop_propagation() }
}

view ToolChoice(tool: Tool) {
  toy = making.design.toy

  <Choice
    group="tool"
    label={wording.name_tool(tool)}
    is_chosen={aiming.tool == tool}
    on.choose={aiming.choose(tool)}
  >
    if tool == :take_out {
      <Icon name={icons.eraser}/>
    } else {
      <Still pixels={sample_pixels} subject={(tool, toy)} on.paint={draw_sample(value, tool, toy)}/>
    }
  </Choice>
}

view ToyChoice(toy: Toy) {
  <Choice
    group="toy"
    label={wording.name_toy(toy)}
    is_chosen={making.design.toy == toy}
    on.choose={making.choose_toy(toy)}
  >
    <Still pixels={sample_pixels} subject={toy} on.paint={draw_toy_sample(value, toy)}/>
  </Choice>
}

view Choice(group: Literal, label: Str, is_chosen: Bool, on.choose, children: view()) {
  <label>
    <input
      type="radio"
      name={group}
      aria-label={label}
      data-tip={label}
      checked={is_chosen}
      on.change={on.choose()}
    />
    children()
  </label>
}
