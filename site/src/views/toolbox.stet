import icons { Icon }
import ../rules/stroke { Tool, Width }
import ../state/hand
import ./tool_labels { key_for, label_of, picture_of }

const widths: List<Width> = [1, 2, 3]

pub view Toolbox() {
  <section aria-label="Tools">
    <h2>"Tools"</h2>
    <div class="tool-grid">
      for tool in Tool.all {
        <button
          class="ghost tool"
          data-tip={label_of(tool)}
          data-tip-keys={key_for(tool).upper_ascii()}
          aria-pressed={hand.pen.tool == tool}
          disabled={not hand.can_use(tool)}
          on.click={hand.choose_tool(tool)}
        >
          <Icon name={picture_of(tool)}/>
          {label_of(tool)}
        </button>
      }
    </div>
    <Widths/>
    <Mirrors/>
  </section>
}

view Widths() {
  <div class="option" role="group" aria-label="Width">
    <span>"Width"</span>
    for width in widths {
      <button
        class="ghost"
        aria-label="Width {width}"
        aria-pressed={hand.pen.width == width}
        on.click={hand.choose_width(width)}
      >
        <span class="nib" style.width="{width * 5}px"></span>
      </button>
    }
  </div>
}

view Mirrors() {
  <div class="option" role="group" aria-label="Mirror">
    <span>"Mirror"</span>
    <button
      class="ghost"
      aria-label="Mirror left and right"
      data-tip="Mirror left and right"
      aria-pressed={hand.pen.mirror.left_right}
      on.click={hand.toggle_left_right()}
    >
      <Icon name={icons.flip_vertical_2}/>
    </button>
    <button
      class="ghost"
      aria-label="Mirror top and bottom"
      data-tip="Mirror top and bottom"
      aria-pressed={hand.pen.mirror.top_bottom}
      on.click={hand.toggle_top_bottom()}
    >
      <Icon name={icons.flip_horizontal_2}/>
    </button>
  </div>
}
